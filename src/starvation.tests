import ./flows { SmallPositive, flow, plan_of, traces_of }
import ./runs { run_plain, throughput }
import ./shaper { ClassResult, run }

fn ClassResult.starved(self) -> List<(Cause, Starved)> {
  @starvation.by_cause.map((cause, when) => (cause, when))
}

test "a class is flagged when a sibling uses up their parent's ceiling, below an idle link" {
  got = run_plain("link,,100,100, office,link,20,20, voice,office,20,20, backup,office,0,20,", [
    flow("voice", 20, 1, ticks: 6),
    "2,backup,5\n",
    "2,backup,5\n",
  ])
  expect got["backup"].starved()
    == [(Cause { lender: 0, blocker: 1 }, Starved { ticks: 4, first_tick: 2 })]
  expect got["voice"].starved().is_empty()
}

test "a class isn't flagged when no ancestor has anything to spare" {
  got = run_plain("link,,20,20, voice,link,20,20, backup,link,0,20,", [
    flow("voice", 20, 1, ticks: 6),
    "2,backup,5\n",
  ])
  expect got["backup"].tally.delays()?.max == 4 and got["backup"].starved().is_empty()
}

test "a class at its own ceiling is flagged only if whole packets leave it below its rate" {
  plan = "link,,100,100, web,link,20,20,"
  expect run_plain(plan, [flow("web", 10, 9)])["web"].starved().is_empty()
  expect run_plain(plan, [flow("web", 15, 9)])["web"].starved()
    == [(Cause { lender: 0, blocker: 1 }, Starved { ticks: 8, first_tick: 0 })]
}

test "a class isn't flagged for one tick below its rate, if it can catch up" {
  got = run_plain("link,,100,100, web,link,20,30,", ["0,web,30\n0,web,15\n0,web,30\n"])
  expect throughput(got["web"]) == 25 and got["web"].starved().is_empty()
}

test "a class whose packets are too large for it is flagged, if an ancestor could send them" {
  plan = "link,,100,100, web,link,20,20,"
  expect run_plain(plan, [flow("web", 100, 2, ticks: 3) + "7,web,1\n"])["web"].starved()
    == [(Cause { lender: 0, blocker: 1 }, Starved { ticks: 3, first_tick: 0 })]
  expect run_plain(plan, [flow("web", 101, 1)])["web"].starved().is_empty()
}

test "the smallest packet on any port is the one that an ancestor has to have room for" {
  got = run_plain("link,,100,100, web,link,20,20,", [
    flow("web", 101, 1),
    flow("web", 21, 1),
    flow("web", 102, 1),
  ])
  expect got["web"].starved().size == 1
}

test "what an ancestor has to spare includes what it could borrow" {
  got = run_plain("link,,100,100, office,link,0,30, web,office,0,20,", [
    flow("web", 20, 3) + "3,web,25\n",
  ])
  expect got["web"].tally.borrowed[1] == 30  // That's all that the office ever has.
  expect got["web"].starved()
    == [(Cause { lender: 1, blocker: 2 }, Starved { ticks: 1, first_tick: 3 })]
}

type Ceilings = List<SmallPositive> where 1 <= it.size <= 5

// Offers one packet to the last of a chain of classes below a wide link, and returns its result.
fn offer_below(ceilings: [SmallPositive], size: Int) -> ClassResult {
  rows = List.filled_by(ceilings.size, i => "c{i + 1},c{i},0,{ceilings[i]},")
  leaf = "c{ceilings.size}"
  run_plain("c0,,100,100, {rows.join(" ")}", [flow(leaf, size, 1)])[leaf]
}

test "a dropped packet goes once all the ceilings that its flag names are raised, and no sooner" (
  ceilings: Ceilings,
  size: SmallPositive,
) {
  named = offer_below(ceilings, size).starved().map(((cause, _)) => cause.blocker - 1)
  var raised: List<SmallPositive> = copy ceilings
  for i in named { raised[i] = size }
  expect offer_below(raised, size).sent_bytes == size
  for i in named {
    var all_but_one = copy raised
    all_but_one[i] = ceilings[i]
    expect offer_below(all_but_one, size).sent_bytes == 0
  }
}

// The link could send a piece of 100 bytes, but not one of 101. The last piece of 222 is sent.
test "a class whose pieces are too large for it is flagged by the smallest of them" {
  plan = plan_of("link,,100,100, web,link,20,20,")
  cases: List<(Int, PacketSize, Int)> = [(300, 100, 1), (303, 101, 0), (302, 101, 1), (222, 101, 0)]
  for (size, mtu, flags) in cases {
    web = run(plan, traces_of(plan, [flow("web", size, 1)]), mtu: mtu)[1]
    expect web.tally.dropped_as_too_large == 1 and web.starved().size == flags
  }
}
