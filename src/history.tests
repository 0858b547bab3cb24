// What the referee saw happen to each packet, and the report that should come of it.
import ./plan { ClassId, Plan }
import ./trace { Packet }

// A packet that isn't cut is its own one piece. `of` is the packet's position in `History.offered`.
pub data Piece { of: Size, tick: Int, class: ClassId, size: Int }

// `payers` has the class that paid for each of its bytes.
pub data Departure { piece: Piece, tick: Int, payers: List<ClassId> }

pub data Flag { class: ClassId, lender: ClassId, blocker: ClassId }

pub data History {
  offered: List<Packet> = [],
  departures: List<Departure> = [],
  met_full_queue: List<Piece> = [],
  too_large: List<Piece> = [],
  flags: List<(Flag, Int)> = [],  // Each with its tick.
  outranked: List<ClassId> = [],  // Once for each tick.
}

// Keeps just the packets of a class and its descendants.
fn History.below(self, plan: Plan, class: ClassId) -> History {
  History {
    offered: @offered.filter(packet => plan.path(packet.class).ids.has(class)),
    departures: @departures.filter(sent => plan.path(sent.piece.class).ids.has(class)),
    met_full_queue: @met_full_queue.filter(piece => plan.path(piece.class).ids.has(class)),
    too_large: @too_large.filter(piece => plan.path(piece.class).ids.has(class)),
  }
}

// Whatever wasn't dropped has to have been sent, so this doesn't look at the departures.
fn History.sent_bytes(self) -> Int {
  @offered.sum(packet => packet.size) - (@met_full_queue + @too_large).sum(piece => piece.size)
}

fn History.paid_by(self, lender: ClassId) -> Int {
  @departures.sum(sent => sent.payers.count(payer => payer == lender))
}

// Returns the mean and the peak.
fn History.bytes_per_tick(self) -> Text {
  last = @departures.last() else return "- 0"
  mean = F64(@sent_bytes()) / F64(last.tick - @offered[0].tick + 1)
  ticks = @departures.group_by(sent => sent.tick).values()
  peak = ticks.map(tick => tick.sum(sent => sent.piece.size)).max() else panic("one was sent")
  "{mean.to_fixed(1)} {peak}"
}

// Returns the last piece's departure, for each packet that lost no piece.
fn History.completions(self) -> List<Departure> {
  dropped = Set.of((@met_full_queue + @too_large).map(piece => piece.of))
  by_packet = @departures.group_by(sent => sent.piece.of)
  by_packet.filter_map((packet, sent) => if dropped.has(packet) { none } else { sent.last() })
}

// Returns how many packets count under drop:full and drop:size.
fn History.drops(self) -> Text {
  for_size = Set.of(@too_large.map(piece => piece.of))
  when_full = Set.of(@met_full_queue.map(piece => piece.of)).difference(for_size)
  "{when_full.size} {for_size.size}"
}

// Returns the mean, the median, the p99 and the maximum.
fn History.delays(self) -> Text {
  delays = @completions().map(sent => sent.tick - sent.piece.tick).sorted()
  if delays.is_empty() { return "- - - -" }
  ranked = [50, 99, 100].map(percent => "{delays[(delays.size * percent).ceil_div(100) - 1]}")
  "{(F64(delays.sum()) / F64(delays.size)).to_fixed(1)} {ranked.join(" ")}"
}

// Checks every figure of the report. Its layout is left to main.tests.
pub fn History.judge_report(self, plan: Plan, report: Str) {
  var throughput = List<Text>(), loans = List<Text>(), packets = List<Text>()
  for id, class in plan.classes {
    own = @below(plan, id)
    lenders = plan.path(id).ids[1..].filter(lender => own.paid_by(lender) > 0)
    totals = "{own.sent_bytes()} {lenders.sum(lender => own.paid_by(lender))}"
    throughput.push("{class.name} {class.rate} {class.ceiling} {own.bytes_per_tick()} {totals}")
    for lender in lenders {
      loans.push("{class.name} {plan.classes[lender].name} {own.paid_by(lender)}")
    }

    counts = "{own.offered.size} {own.completions().size} {own.drops()}"
    packets.push("{class.name} {counts} {own.delays()}")
  }

  sections = report.split_text("\n\n").map(section => rows_of(section))
  var expected: List<List<Text>> = [throughput, loans, packets, @starved_rows(plan)]
  if plan.is_ranked { expected.push(@rank_rows(plan)) }
  expect sections == expected
}

fn History.rank_rows(self, plan: Plan) -> List<Text> {
  List.filled_by(plan.classes.size - 1, i => {
    class = plan.classes[i + 1]
    "{class.name} {class.priority} {class.weight} {@outranked.count(id => id == i + 1)}"
  })
}

fn History.starved_rows(self, plan: Plan) -> List<Text> {
  by_flag = @flags.sorted_by(((flag, _)) => flag.class).group_by(((flag, _)) => flag)
  by_flag.map((flag, ticks) => {
    names = [flag.class, flag.lender, flag.blocker].map(id => plan.classes[id].name)
    "{names.join(" ")} {ticks.size} {ticks[0].1}"
  })
}

// Leaves out the title and the header, and puts one space between the cells.
fn rows_of(section: Str) -> List<Text> {
  lines = section.lines()
  lines[min(2, lines.size)..].map(line => line.words().list().join(" "))
}
