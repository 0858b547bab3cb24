import sim
import tasks
import ./flows {
  Burst, Bursts, ClassSeeds, Guarantee, PlanKind, SmallPositive, bystanders, crowded_run, cut_run,
  emptying, flow, generated_plan, generated_traces, lopsided_run, one_port_each, piece_sizes,
  plan_of, ranked_plan_of, repeated_packets, traces_of, waiting_run, with_raised_ceilings,
}
import ./recording { recorded_ticks, sent_between }
import ./referee { Referee }
import ./report
import ./runs { run_plain, run_ranked, throughput }
import ./starvation { Cause, Starved }

test "ports share one ceiling" {
  got = run_plain("link,,100,100, web,link,10,30,", List.filled(3, flow("web", 10, 4)))
  expect got["web"].sent_bytes == 120 and got["link"].sent_bytes == 120
  expect got["web"].peak == 30 and got["web"].tally.active_ticks() == 4

  // It starts with 40 tokens, and earns 10 in each of three more ticks.
  expect got["web"].tally.borrowed == Map.of_pairs([(0, 50)])
}

test "each port has its own queue, which drops from the tail" {
  got = run_plain("link,,10,10,2", [flow("link", 10, 5), flow("link", 10, 2) + flow("link", 11, 1)])
  tally = got["link"].tally
  expect tally.offered == 8 and tally.sent() == 4
  expect tally.dropped_when_full == 3 and tally.dropped_as_too_large == 1
  expect tally.delays()?.mean == 1.5 and tally.delays()?.max == 3
}

test "a class saves up for packets that are larger than its rate" {
  got = run_plain("link,,20,100, large,link,10,15, greedy,link,10,100,5", [
    flow("large", 15, 102),
    flow("greedy", 10, 5, ticks: 200),
  ])
  expect throughput(got["large"]) == 10
}

test "a class below its rate loses nothing on a busy link, though its packets are above the rate" {
  got = run_plain("link,,12500,12500, video,link,1000,3000,50 web,link,11500,12500,200", [
    flow("web", 500, 30, ticks: 1000),
    List.filled_by(500, i => "{2 * i},video,1500\n").join(""),
  ])
  expect got["video"].tally.sent() == 500 and got["video"].tally.delays()?.max == 1
}

test "a class gets its rate on a busy link, though its packets don't divide the rate" {
  got = run_plain("link,,12500,12500, video,link,2900,6000, web,link,9600,12500,", [
    flow("web", 400, 30, ticks: 300),
    flow("video", 1500, 290),
  ])
  expect throughput(got["video"]) >= 2900
}

test "a packet that's beyond its class's due costs the other classes none of theirs" {
  got = run_plain("link,,125,125, video,link,10,15, web,link,115,125, bulk,link,0,125,", [
    flow("web", 5, 25, ticks: 100) + flow("bulk", 120, 1) + flow("video", 15, 60),
  ])
  expect throughput(got["video"]) == 10
}

test "a class within its rate never waits for a borrower" {
  got = run_plain("link,,100,100, voice,link,70,70, bulk,link,0,30,20 spare,link,0,100,20", [
    flow("bulk", 10, 9, ticks: 50),
    flow("voice", 35, 2, ticks: 50),
    flow("spare", 5, 9, ticks: 50),
  ])
  expect got["voice"].tally.delays()?.max == 0 and got["voice"].sent_bytes == 3500
}

test "a parent's rate is guaranteed to its children together" {
  got = run_plain("link,,100,100, office,link,90,100, web,office,0,100, guest,link,0,100,", [
    flow("guest", 10, 300),
    flow("web", 10, 450),
  ])
  expect throughput(got["web"]) >= 90
}

test "a parent gets its rate on a busy link, though its child's packets are above that rate" {
  classes =
    "link,,12500,12500, office,link,1000,3000, mail,office,0,3000,4 " + "web,link,11500,12500,200"
  got = run_plain(classes, [flow("mail", 1500, 1, ticks: 1000), flow("web", 100, 140, ticks: 1000)])
  expect throughput(got["office"]) >= 1000 and throughput(got["web"]) >= 11_490
}

test "spare tokens are shared by bytes, whatever the packets' size and port" {
  got = run_plain("link,,120,120, a,link,0,120, b,link,0,120, c,link,0,120,", [
    flow("a", 20, 40) + flow("b", 2, 400),
    flow("c", 10, 80),
  ])
  for name in ["a", "b", "c"] { expect throughput(got[name]) == 40 }
}

// The first of stuck's packets uses up its own tokens, and the link never has enough for the other.
test "a packet that nobody can pay for doesn't change how the others share" {
  got = run_plain("link,,120,300, a,link,0,150, b,link,0,150, c,link,0,150, stuck,link,0,300,", [
    flow("a", 10, 1000),
    flow("b", 10, 1000) + flow("c", 10, 1000),
    "20,stuck,300\n".repeat(2),
  ])
  for name in ["a", "b", "c"] { expect throughput(got[name]) == 40 }
}

test "no port always wins when there's only room for one packet" {
  got = run_plain("link,,10,10, a,link,0,10,1 b,link,0,10,1", [
    flow("a", 10, 1, ticks: 200),
    flow("b", 10, 1, ticks: 200),
  ])
  expect got["a"].tally.sent() >= 75 and got["b"].tally.sent() >= 75
}

// Runs 600 ticks of a link that has 20 bytes spare in each. Each class has a packet of the given
// size queued on the given port all the while. Returns the bytes that each borrowed for them.
fn bytes_won(queues: [(Size, Int)]) -> List<Int> {
  var rows = "link,,20,20,", ports = List<Text>.filled(2, "")
  for i, (port, size) in queues {
    rows.add(" c{i},link,0,20,")
    ports[port].add(flow("c{i}", 20, 1, from: i) + flow("c{i}", size, 400, from: queues.size))
  }

  plan = plan_of(rows)
  _ = run(plan, traces_of(plan, ports), :in_turn)
  ticks = recorded_ticks(plan)[queues.size..queues.size + 600]
  List.filled_by(queues.size, i => ticks.sum(tick => tick.sent_by(i + 1)))
}

test "among more queues than one draw takes, the lots go by port and then favour no queue" {
  won = bytes_won([(0, 20)] + List.filled(10, (1, 20)))
  expect 5000 <= won[0] <= 7000 and won[1..].all(bytes => 300 <= bytes <= 900)
}

test "a queue that wins the lot gets as many bytes as the largest packet, drawn or not" {
  won = bytes_won([(0, 20)] + List.filled(14, (0, 4)))
  expect won.all(bytes => 500 <= bytes <= 1100)
}

test "large packets get as much when the ports take turns as when they race" {
  plan = plan_of("link,,200,200, large,link,0,200, small,link,0,200,")
  ports = traces_of(plan, [flow("large", 150, 100), flow("small", 10, 900)])
  expect throughput(run(plan, ports, :in_turn)[1]) == throughput(run(plan, ports)[1])
}

test "an idle stretch takes no time, and fills the buckets" {
  got = run_plain("link,,1,50,", ["0,link,50\n1000000000000000000,link,50\n"])
  expect got["link"].sent_bytes == 100 and got["link"].tally.delays()?.max == 0
}

// The bucket starts with a packet's worth of tokens, and one more.
test "a long wait for tokens takes no time either" {
  got = run_plain("link,,1,1000000,", [flow("link", 1_000_000, 1000)])
  expect got["link"].tally.sent() == 1000 and got["link"].tally.delays()?.max == 998_999_999
}

// ## Starvation

fn ClassResult.starved(self) -> List<(Cause, Starved)> {
  @starvation.by_cause.map((cause, when) => (cause, when))
}

test "a class is flagged when a sibling uses up their parent's ceiling, below an idle link" {
  got = run_plain("link,,100,100, office,link,20,20, voice,office,20,20, backup,office,0,20,", [
    flow("voice", 20, 1, ticks: 6),
    "2,backup,5\n",
    "2,backup,5\n",
  ])
  expect got["backup"].starved()
    == [(Cause { lender: 0, blocker: 1 }, Starved { ticks: 4, first_tick: 2 })]
  expect got["voice"].starved().is_empty()
}

test "a class isn't flagged when no ancestor has anything to spare" {
  got = run_plain("link,,20,20, voice,link,20,20, backup,link,0,20,", [
    flow("voice", 20, 1, ticks: 6),
    "2,backup,5\n",
  ])
  expect got["backup"].tally.delays()?.max == 4 and got["backup"].starved().is_empty()
}

test "a class at its own ceiling is flagged only if whole packets leave it below its rate" {
  plan = "link,,100,100, web,link,20,20,"
  expect run_plain(plan, [flow("web", 10, 9)])["web"].starved().is_empty()
  expect run_plain(plan, [flow("web", 15, 9)])["web"].starved()
    == [(Cause { lender: 0, blocker: 1 }, Starved { ticks: 8, first_tick: 0 })]
}

test "a class isn't flagged for one tick below its rate, if it can catch up" {
  got = run_plain("link,,100,100, web,link,20,30,", ["0,web,30\n0,web,15\n0,web,30\n"])
  expect throughput(got["web"]) == 25 and got["web"].starved().is_empty()
}

test "a class whose packets are too large for it is flagged, if an ancestor could send them" {
  plan = "link,,100,100, web,link,20,20,"
  expect run_plain(plan, [flow("web", 100, 2, ticks: 3) + "7,web,1\n"])["web"].starved()
    == [(Cause { lender: 0, blocker: 1 }, Starved { ticks: 3, first_tick: 0 })]
  expect run_plain(plan, [flow("web", 101, 1)])["web"].starved().is_empty()
}

test "the smallest packet on any port is the one that an ancestor has to have room for" {
  got = run_plain("link,,100,100, web,link,20,20,", [
    flow("web", 101, 1),
    flow("web", 21, 1),
    flow("web", 102, 1),
  ])
  expect got["web"].starved().size == 1
}

test "what an ancestor has to spare includes what it could borrow" {
  got = run_plain("link,,100,100, office,link,0,30, web,office,0,20,", [
    flow("web", 20, 3) + "3,web,25\n",
  ])
  expect got["web"].tally.borrowed[1] == 30  // That's all that the office ever has.
  expect got["web"].starved()
    == [(Cause { lender: 1, blocker: 2 }, Starved { ticks: 1, first_tick: 3 })]
}

type Ceilings = List<SmallPositive> where 1 <= it.size <= 5

// Offers one packet to the last of a chain of classes below a wide link, and returns its result.
fn offer_below(ceilings: [SmallPositive], size: Int) -> ClassResult {
  rows = List.filled_by(ceilings.size, i => "c{i + 1},c{i},0,{ceilings[i]},")
  leaf = "c{ceilings.size}"
  run_plain("c0,,100,100, {rows.join(" ")}", [flow(leaf, size, 1)])[leaf]
}

test "a dropped packet goes once all the ceilings that its flag names are raised, and no sooner" (
  ceilings: Ceilings,
  size: SmallPositive,
) {
  named = offer_below(ceilings, size).starved().map(((cause, _)) => cause.blocker - 1)
  var raised: List<SmallPositive> = copy ceilings
  for i in named { raised[i] = size }
  expect offer_below(raised, size).sent_bytes == size
  for i in named {
    var all_but_one = copy raised
    all_but_one[i] = ceilings[i]
    expect offer_below(all_but_one, size).sent_bytes == 0
  }
}

// ## The check that no sendable packet is left

// Ends a tick without sending web's packet. Web has 20 tokens of its own and 40 of room, and the
// link has plenty of tokens, and as much room as is given.
fn is_caught(size: Int, link_room: Int, is_any_source_waiting: Bool) -> Bool {
  plan = plan_of("link,,10,100, web,link,10,40, guest,link,0,100,")
  traces = traces_of(plan, [flow("web", size, 1)])
  tasks.isolated(() => {
    var cells = tree.full_buckets(plan), starvation = List.filled(3, Starvation())
    var ports = Ports(plan, traces, no_mtu)
    with Buckets = edit cells {
      _ = tree.charge(plan.path(1), 40, tree.Terms { payers: 1 })
      tree.start_tick(plan, 1, [false; 3])
      _ = tree.charge(plan.path(2), 100 - link_room, tree.Terms { payers: 1 })
      ports.admit_arrivals(plan, 0)
      judge_unsent_packets(plan, ports, is_any_source_waiting, edit starvation, 0)
    }

    false
  }) catch stop {
    stop.reason is :panic
  }
}

test "a packet that its class's own tokens cover is caught, even if a source is waiting" {
  sim.allow_panics(1)
  expect is_caught(20, link_room: 20, is_any_source_waiting: each(false, true))
}

test "a packet that has to borrow is caught just if no source is waiting" {
  sim.allow_panics(1)
  expect is_caught(21, link_room: 21, is_any_source_waiting: false)
  expect not is_caught(21, link_room: 21, is_any_source_waiting: true)
}

test "a packet that a ceiling has no room for may be left" {
  is_any_source_waiting = each(false, true)
  expect not is_caught(20, link_room: 19, is_any_source_waiting: is_any_source_waiting)
  expect not is_caught(41, link_room: 99, is_any_source_waiting: is_any_source_waiting)
}

// ## Generated plans and traces

fn all_buckets(plan: Plan) -> List<Bucket> {
  List.filled_by(plan.classes.size, id => Buckets.get(id))
}

fn are_buckets_sound(plan: Plan) -> Bool {
  buckets = all_buckets(plan)
  var children_charged = buckets.map(_ => 0), children_sent = buckets.map(_ => 0)
  for id, class in reverse plan.classes {
    bucket = buckets[id]
    if bucket.tokens < 0 or bucket.sent_this_tick > class.ceiling { return false }
    if not class.is_leaf {
      if bucket.charged != children_charged[id] { return false }
      if bucket.sent_this_tick != children_sent[id] { return false }
    }

    if class.parent is some(parent) {
      children_charged[parent] += bucket.charged
      children_sent[parent] += bucket.sent_this_tick
    }
  }

  true
}

// Runs the ports in many orders, and checks the buckets at every moment. Afterward, each packet has
// to count once in its class and in each ancestor.
fn run_and_count(plan: Plan, ports: [Trace], mode: Mode, mtu: PacketSize) -> List<ClassResult> {
  var cells = tree.full_buckets(plan)
  results = with Buckets = edit cells {
    always(
      () => are_buckets_sound(plan),
      () => simulate(only: [], () => drain(plan, ports, mode, mtu)),
    )
  }

  for id, class in results {
    offered =
      ports.flat_map(port => port.packets.filter(packet => plan.path(packet.class).ids.has(id)))
    dropped = class.tally.dropped_when_full + class.tally.dropped_as_too_large
    expect class.tally.offered == offered.size and class.tally.sent() + dropped == offered.size
    expect (class.sent_bytes == offered.sum(packet => packet.size)) == (dropped == 0)
  }

  results
}

test "the rules hold at every moment, in any order of the ports" (
  seeds: ClassSeeds,
  a: Bursts,
  b: Bursts,
  c: Bursts,
  mode: Mode,
) {
  plan = generated_plan(seeds)
  ports = generated_traces(plan, [a, b, c])
  results = run_and_count(plan, ports, mode, no_mtu)
  for id, class in plan.classes {
    ClassResult { sent_bytes, peak, tally, .. } = results[id]
    expect tally.borrowed.all((lender, _) => plan.path(id).ids[1..].has(lender))

    // What it didn't borrow was earned, or was in the buckets of its subtree at the start.
    ticks = tally.active_ticks() else continue
    first_fill = plan.classes
      .filter(below => plan.find(below.name) is some(below_id) and plan.path(below_id).ids.has(id))
      .sum(below => below.rate + below.lowest_ceiling)
    expect sent_bytes - tally.borrowed.values().sum() <= first_fill + class.rate * (ticks - 1)
    expect peak <= class.ceiling and sent_bytes <= peak * ticks
  }
}

test "ports that go in turn give the same results in any order of tasks" (
  seeds: ClassSeeds,
  a: Bursts,
  b: Bursts,
) {
  plan = generated_plan(seeds)
  ports = generated_traces(plan, [a, b])
  expect simulate(only: [], () => run(plan, ports, :in_turn)) == run(plan, ports, :in_turn)
}

// Outside a simulation, a test's tasks run in their usual order.
test "ports that go in turn give the results of a race in which no port is held up" (seed: u16) {
  var rng = random.new(seed)
  (plan, ports) = crowded_run(:crowded, edit rng, is_ranked: false)
  expect run(plan, ports, :in_turn) == run(plan, ports, :concurrent)
}

test "a class that stays within its rate only starts to wait when some class is owed something" (
  seeds: ClassSeeds,
  a: Bursts,
  b: Bursts,
) {
  plan = generated_plan(seeds)
  leaves = plan.classes.filter(class => class.is_leaf)
  polite = leaves[0]
  if polite.rate < 2 or leaves.size < 2 { return }
  ports = [(a, 1), (b, polite.rate - 1)].map(((bursts, polite_size)) => {
    var rows = flow(polite.name, polite_size, 1, ticks: 12)
    for burst in bursts {
      other = leaves[1 + burst.leaf % (leaves.size - 1)]
      rows.add("{burst.tick},{other.name},{burst.size}\n".repeat(burst.count))
    }

    rows
  })

  results = simulate(only: [], () => run(plan, traces_of(plan, ports)))
  id = plan.find(polite.name) else panic("it's in the plan")
  if recorded_ticks(plan)[..12].first_where(tick => tick.sent_by(id) != polite.rate) is some(tick) {
    expect tick.is_anyone_owed
    return
  }

  got = results[id]
  expect got.sent_bytes == 12 * polite.rate and got.tally.delays()?.max == 0
}

// ## Guarantees on a busy link

type UpToLink = Int where 1 <= it <= 100

// The rival could fill the link's ceiling by itself in every tick. The link is wide enough that
// whole packets are no excuse.
test "a backlogged class or parent is never a packet behind its rate, whatever the packets' sizes" (
  rate: SmallPositive,
  size: SmallPositive,
  rival_size: SmallPositive,
  bulk_size: UpToLink?,
  guarantee: Guarantee,
  shares_port: Bool,
  mode: Mode,
) {
  slow = flow("slow", size, (20 * rate).ceil_div(size))
  rival = flow("rival", rival_size, Int(100).ceil_div(rival_size), ticks: 20)
  others = rival + (bulk_size.map(bytes => flow("bulk", bytes, 20)) else "")
  rows = guarantee.rows(rate)
  plan = plan_of("link,,100,100, {rows} rival,link,{100 - rate},100, bulk,link,0,100,")
  ports = traces_of(plan, if shares_port { [slow + others] } else { [slow, others] })
  _ = run(plan, ports, mode)
  ticks = recorded_ticks(plan)
  var sent = 0
  for tick in 0..20 {
    sent += ticks[tick].sent_by(plan.find("slow") else panic("it's in the plan"))
    expect sent > rate * (tick + 1) - size
  }
}

// A packet is worth the tick in which it arrives, the one in which it's sent, and the one after.
test "the ticks that are run depend on the packets, and not on how long they wait" (
  seed: u16,
  is_ranked: Bool,
) {
  var rng = random.new(seed)
  (plan, ports) = crowded_run(:slow, edit rng, is_ranked, plan_scale: 100, trace_scale: 100)
  tally = run(plan, ports)[0].tally
  expect recorded_ticks(plan).size <= tally.offered + 2 * tally.sent()
}

// Each group's bulk class waits for its voice class, and sizes that differ make the rounds small.
test "the work for a packet doesn't grow with the queues or the parents that compete" {
  groups = 60
  var rows = "link,,{1000 * groups},{1000 * groups},", packets = "", rng = random.new(1)
  for i in 0..groups {
    rows.add(" g{i},link,1000,1000, voice{i},g{i},500,1000, bulk{i},g{i},0,1000,")
    for _ in 0..10 {
      packets.add("0,voice{i},{rng.between(1, 99)}\n0,bulk{i},{rng.between(1, 99)}\n")
    }
  }

  plan = plan_of(rows)
  tally = run(plan, traces_of(plan, [packets]))[0].tally
  expect Buckets.get.calls.size <= 20 * tally.sent()
}

// Every class has a packet on every port, and the link only sends a few in each tick. It may run
// out of tokens or of room, and the classes may have rates, parents, or priorities and weights.
test "the work for a tick doesn't grow with the queues that stay backlogged through it" (
  seed: u16,
) {
  var rng = random.new(seed)
  (groups, own_rate, is_ranked) = (rng.below(3), rng.below(2), rng.chance(0.5))
  var rows = "link,,100,{if rng.chance(0.5) { 100 } else { 1000 }},,,"
  for i in 0..groups {
    rows.add(" g{i},link,{rng.between(20, 50)},{rng.between(50, 100)},,,")
  }

  for i in 0..20 {
    parent = if groups == 0 { "link" } else { "g{i % groups}" }
    ranks = if is_ranked { "{rng.below(2)},{rng.between(1, 5)}" } else { "," }
    rows.add(" c{i},{parent},{own_rate},50,,{ranks}")
  }

  plan = ranked_plan_of(rows)
  ports =
    List.filled_by(24, _ => List.filled_by(20, i => "0,c{i},{rng.between(10, 50)}\n").join(""))
  tally = run(plan, traces_of(plan, ports), :in_turn)[0].tally
  per_tick = plan.classes.size + ports.size
  expect Buckets.get.calls.size <= 20 * (per_tick * recorded_ticks(plan).size + tally.sent())
}

// ## Priorities and weights

test "a better priority borrows first, and a worse one still gets its rate" {
  got = run_ranked("link,,100,100,,, backup,link,20,100,,7,1000 video,link,0,100,,0,", [
    flow("backup", 10, 110),
    flow("video", 10, 400),
  ])
  expect throughput(got["video"]) >= 75 and throughput(got["backup"]) <= 25
}

test "a class on four ports gets one share, which its queues split evenly" {
  plan = ranked_plan_of("link,,800,800,,, wide,link,0,800,,,1 narrow,link,0,800,,,")
  wide = List.filled_by(4, port => flow("wide", [5, 10, 20, 25][port], 400))
  _ = run(plan, traces_of(plan, wide + [flow("narrow", 10, 900)]))
  expect sent_between(plan, "narrow", 2, 12) == 4000
  by_size =
    recorded_ticks(plan)[5].sends.filter(send => send.class == 1).group_by(send => send.size)
  expect by_size.size == 4 and by_size.all((size, sends) => (size * sends.size - 100).abs() <= 25)
}

test "a packet that doesn't fit holds nobody back" {
  got = run_ranked(
    "link,,100,100,,, voice,link,60,60,,, video,link,0,100,,0, backup,link,0,40,,7,",
    [flow("voice", 60, 1, ticks: 20) + flow("video", 50, 1) + flow("backup", 40, 20)],
  )
  expect throughput(got["backup"]) == 40 and got["video"].tally.delays()?.max == 20
}

// The first three ticks use up the leaves' own tokens. Then video sends 60 while web sends 41,
// which leaves the link no room for another of video's, so backup has the rest to catch up.
test "a source chooses again as soon as packets from outside it leave no room for its choice" {
  plan = ranked_plan_of(
    "link,,130,130,,, office,link,0,130,,, video,office,0,130,,0, backup,office,0,130,,1, "
      + "guests,link,0,130,,, web,guests,0,130,,,"
  )
  busy = "3,video,30\n".repeat(3) + "3,backup,1\n3,web,1\n".repeat(80)
  _ = run(plan, traces_of(plan, ["0,video,130\n1,backup,130\n2,web,130\n" + busy]))
  expect ["video", "web", "backup"].map(name => sent_between(plan, name, 3, 4)) == [60, 41, 29]
}

fn ClassResult.borrowed(self) -> Int { @tally.borrowed.values().sum() }

test "over 1,000 ticks, a ceiling that means no limit leaves the better priority its packets" {
  got = run_ranked("link,,12500,12500,,, video,link,0,12500,10,0, backup,link,0,1000000000,10,7,", [
    flow("video", 1250, 10, ticks: 1000) + flow("backup", 1250, 10, ticks: 1000),
  ])
  expect got["video"].tally.sent() == 9990
}

// The figures are rounded, and ties go by lot, so each may be a packet off.
test "over 1,000 ticks, siblings with rates of their own borrow 8 to 1" {
  cases: List<(Text, Size, Int, Int)> = [
    (
      "link,,12000,15000,,, gold,link,4750,15000,10,,8 bronze,link,4750,15000,10,,1",
      8,
      2_234_000,
      280_000,
    ),
    (
      "link,,12500,12500,,, office,link,6000,8000,,, gold,office,2000,8000,10,,8 "
        + "bronze,office,2000,8000,10,,1",
      6,
      3_103_000,
      393_500,
    ),
  ]
  for (rows, count, gold, bronze) in cases {
    got = run_ranked(rows, [
      flow("gold", 1500, count, ticks: 1000) + flow("bronze", 1500, count, ticks: 1000),
    ])
    expect (got["gold"].borrowed() - gold).abs() <= 1500
    expect (got["bronze"].borrowed() - bronze).abs() <= 1500
  }
}

test "over 1,000 ticks, a better priority loses no large packet to its sibling's small ones" {
  got = run_ranked(
    "link,,12500,12500,,, office,link,1000,2000,,, video,office,0,2000,4,0, backup,office,0,2000,40,7,",
    [flow("video", 1500, 1, ticks: 1000) + flow("backup", 100, 30, ticks: 1000)],
  )
  expect got["video"].tally.sent() == 1000
}

// The office's due can't cover video's packet. Once guest has sent 50 of its saved tokens, that
// packet doesn't fit under the link, so backup has the due before guest goes on.
test "a due that was waiting goes before a later step as soon as its wait ends" {
  plan = ranked_plan_of(
    "link,,100,100,,, office,link,30,100,,, video,office,0,100,,0, backup,office,0,100,,1, "
      + "guest,link,0,100,,,"
  )
  busy =
    flow("video", 60, 1, from: 2) + flow("backup", 10, 9, from: 2) + flow("guest", 10, 10, from: 2)
  _ = run(plan, traces_of(plan, [emptying(plan, ["video", "backup"]) + busy]))
  expect ["video", "guest", "backup"].map(name => sent_between(plan, name, 2, 3)) == [0, 70, 30]
}

// Video's packet is too large for the team's due, so the site's goes to mail. That leaves the link
// no room for video, which ends the team's wait while voice still has packets.
test "a due that was waiting takes nothing from a class that stays within its rate" {
  plan = ranked_plan_of(
    "link,,150,150,,, voice,link,50,50,,, site,link,100,150,,, team,site,50,150,,1, "
      + "video,team,0,150,,0, backup,team,0,150,,1, mail,site,0,150,,0,"
  )
  mail = flow("mail", 10, 1, from: 3)
  others =
    flow("voice", 10, 5, from: 3) + flow("video", 60, 1, from: 3) + flow("backup", 10, 5, from: 3)
  ports = [emptying(plan, ["video", "backup", "mail"]) + others] + List.filled(10, mail)
  _ = run(plan, traces_of(plan, ports))
  expect ["voice", "mail", "backup"].map(name => sent_between(plan, name, 3, 4)) == [50, 90, 10]
}

type SmallWeight = Int where 1 <= it <= 20

// The link's ceiling is never in the way, so a packet only ever has to wait for its tokens. The two
// classes may be the children of the link, or of a parent whose due they go on.
test "two siblings borrow in proportion to their weights, however long the run is" (
  weights: (SmallWeight, SmallWeight),
  size: SmallPositive,
  has_parent: Bool,
  is_on_two_ports: Bool,
  mode: Mode,
) {
  (above, parent) = if has_parent { ("office,link,30,40,,,", "office") } else { ("", "link") }
  siblings = "a,{parent},0,40,,,{weights.0} b,{parent},0,40,,,{weights.1}"
  plan = ranked_plan_of("link,,30,40,,, {siblings} {above}")
  (a, b) = (flow("a", size, 1300 / size), flow("b", size, 1300 / size))
  _ = run(plan, traces_of(plan, if is_on_two_ports { [a + b, a] } else { [a, b] }), mode)

  // Each has spent its own tokens by then.
  ticks = recorded_ticks(plan)[6..30]
  ids = ["a", "b"].map(name => plan.find(name) else panic("it's in the plan"))
  var lead = 0
  for tick in ticks {
    lead += tick.sent_by(ids[0]) * weights.1 - tick.sent_by(ids[1]) * weights.0
    expect lead.abs() <= size * (weights.0 + weights.1) + 2 * weights.0 * weights.1
  }
}

// a and b have packets of one size, and the link's ceiling, so either could go whenever the other
// could. Their first packets use up their own tokens, so they borrow every byte of the later ones.
// They may have children or a parent, and a may be on two ports.
test "two siblings that could go at the same moments borrow by weight, whatever the others send" (
  seed: u16,
  mode: Mode,
) {
  var rng = random.new(seed)
  rate = rng.between(20, 100)
  ceiling = rate + if rng.chance(0.5) { 0 } else { rng.below(50) }
  heaviest = [5, 100, 1000][rng.below(3)]
  weights = [rng.between(1, heaviest), rng.between(1, heaviest)]
  (size, count) = (rng.between(rate / 5, rate), 60)
  (parent, has_children) = (if rng.chance(0.5) { "link" } else { "office" }, rng.chance(0.3))
  var rows = "link,,{rate},{ceiling},,,", first = ""
  if parent == "office" { rows.add(" office,link,{rng.between(8, rate)},{ceiling},,,") }
  leaves = ["a", "b"].map(name => if has_children { "{name}_child" } else { "{name}" })
  first_count = if has_children { 2 } else { 1 }
  for i, name in ["a", "b"] {
    rows.add(" {name},{parent},0,{ceiling},,1,{weights[i]}")
    if has_children { rows.add(" {leaves[i]},{name},0,{ceiling},,,") }
    first.add(flow(leaves[i], ceiling, 1, ticks: first_count, from: 2 * i))
  }

  (other_rows, others) = bystanders(parent, ceiling, edit rng)
  plan = ranked_plan_of(rows + other_rows)
  half = flow(leaves[0], size, count / 2, from: 4)
  var ports: List<Text> = [first + half, flow(leaves[1], size, count, from: 4), others]
  ports[rng.below(3)].add(half)
  _ = run(plan, traces_of(plan, ports), mode)

  ids = leaves.map(name => plan.find(name) else panic("it's in the plan"))
  senders =
    recorded_ticks(plan).flat_map(tick => tick.sends).filter_map(send => ids.find(send.class))
  var borrowed = [0, 0]
  for i in senders[2 * first_count..] {
    // Before its packet, the sender was less than one gain ahead of its share.
    expect borrowed[i] * weights[1 - i] < (borrowed[1 - i] + weights[1 - i]) * weights[i]
    borrowed[i] += size
    if borrowed[i] == count * size { break }
  }

  expect borrowed.has(count * size)
}

// a and b have packets of one size, and no ceiling but their ancestors'. Each has any rate, and up
// to two parents between it and the link may lend to it. Others may send too.
test "two siblings that are always backlogged borrow by weight, whatever the rates and whoever lends" (
  seed: u16,
  mode: Mode,
) {
  var rng = random.new(seed)
  (size, count) = (rng.between(5, 30), 80)
  rates = [rng.below(2 * size), rng.below(2 * size)]
  weights = [rng.between(1, 9), rng.between(1, if rng.chance(0.8) { 9 } else { 1000 })]
  names = ["office", "site"][..rng.below(3)] + ["link"]
  var rows = "", rate = rates[0] + rates[1] + 8
  for i, name in names {
    rate += rng.below(size)
    ceiling = max(rate, size) + rng.below(3 * size)
    rows.add("{name},{names.get(i + 1) else ""},{rate},{ceiling},,, ")
  }

  rows.add(
    "a,{names[0]},{rates[0]},1000,,1,{weights[0]} b,{names[0]},{rates[1]},1000,,1,{weights[1]}"
  )
  (other_rows, others) = if rng.chance(0.5) {
    bystanders(names[0], size, edit rng)
  } else {
    ("", "")
  }

  plan = ranked_plan_of(rows + other_rows)
  var ports: List<Text> = [flow("a", size, count), others]
  ports[rng.below(2)].add(flow("b", size, count))
  _ = run(plan, traces_of(plan, ports), mode)

  ids = ["a", "b"].map(name => plan.find(name) else panic("it's in the plan"))
  var borrowed = [0, 0], sent = [0, 0]
  for send in recorded_ticks(plan).flat_map(tick => tick.sends) {
    i = ids.find(send.class) else continue

    // Before it borrowed, the sender was less than one gain ahead of its share.
    if send.borrowed > 0 {
      expect borrowed[i] * weights[1 - i] < (borrowed[1 - i] + weights[1 - i]) * weights[i]
    }

    borrowed[i] += send.borrowed
    sent[i] += 1
    if sent[i] == count { break }
  }

  expect sent.has(count)
}

// While voice sends, only small's packets fit beside it. The first two ticks use up the others' own
// tokens.
test "a class's head start has a bound that doesn't depend on how long it was held back" (
  seed: u16,
  mode: Mode,
) {
  var rng = random.new(seed)
  (held_weight, small_weight) = (rng.between(1, 50), rng.between(1, 50))
  (held_size, small_size) = (rng.between(41, 100), rng.between(5, 20))
  wait = rng.between(1, 100)
  plan = ranked_plan_of(
    "link,,100,100,,, voice,link,60,60,,, held,link,0,100,,,{held_weight} "
      + "small,link,0,100,30,,{small_weight}"
  )
  ports = traces_of(plan, [
    flow("voice", 60, 1, ticks: wait, from: 2),
    "0,held,100\n" + flow("held", held_size, 20, from: 2),
    "1,small,100\n" + flow("small", small_size, 20, ticks: wait + 10, from: 2),
  ])
  _ = run(plan, ports, mode)
  expect sent_between(plan, "held", 2, 2 + wait) == 0

  // Held's lead is at most the first mark, and small may be a packet in debt.
  first_mark = Int(100).ceil_div(max(held_weight, small_weight))
  bound = ((first_mark + 1) * small_weight + small_size) * held_weight
  var ahead = 0
  for send in recorded_ticks(plan)[2 + wait..12 + wait].flat_map(tick => tick.sends) {
    if send.class == plan.find("held") {
      expect ahead < bound
      ahead += send.size * small_weight
    } else {
      ahead -= send.size * held_weight
    }
  }
}

// One small packet leaves no room for a large one, and the small class starts most ticks with
// credit.
test "large packets get their share, though they only fit at the start of a tick" {
  plan = ranked_plan_of("link,,100,100,,, large,link,0,100,,,95 small,link,0,100,,,95")
  _ = run(plan, traces_of(plan, [flow("large", 100, 80), flow("small", 10, 800)]))
  expect (sent_between(plan, "large", 2, 102) - 5000).abs() <= 200
}

// Whatever the number of siblings that tie, their parents take turns a packet at a time.
test "the work for a packet doesn't grow with the siblings that it's chosen from" {
  var rows = "link,,20000,20000,,, g0,link,0,20000,,,1 g1,link,0,20000,,,1", packets = ""
  for i in 0..600 {
    rows.add(" c{i},g{i % 2},0,20,,{i % 3},")
    packets.add(flow("c{i}", 10, 12))
  }

  plan = ranked_plan_of(rows)
  tally = run(plan, traces_of(plan, [packets]))[0].tally
  expect Buckets.get.calls.size <= 40 * tally.sent()
}

// ## Runs that the referee follows

fn judge_run(plan: Plan, ports: [Trace], mode: Mode, mtu: PacketSize = no_mtu) {
  var cells = tree.full_buckets(plan), referee = Referee(plan, ports, mtu)
  results = with Buckets = edit cells {
    with Buckets = edit referee {
      always(
        () => are_buckets_sound(plan) and Buckets.accounts_for_every_token(all_buckets(plan)),
        () => simulate(only: [], () => drain(plan, ports, mode, mtu)),
      )
    }
  }

  referee.judge_end(report.render(plan, results))
}

test "the referee accepts every packet and the report, in any order of the ports" (
  seeds: ClassSeeds,
  a: Bursts,
  b: Bursts,
  mode: Mode,
) {
  plan = generated_plan(seeds)
  odd = a.map(burst => Burst { ..burst, size: burst.size.round_up(2) - 1 })
  even = b.map(burst => Burst { ..burst, size: burst.size.round_up(2) })
  judge_run(plan, generated_traces(plan, [odd, even]), mode)
}

test "the referee accepts every packet and the report, where many queues compete" (
  seed: u16,
  mode: Mode,
) {
  var rng = random.new(seed)
  (plan, ports) = crowded_run(:crowded, edit rng, is_ranked: false)
  judge_run(plan, ports, mode)
}

test "the referee accepts every packet and the report, where packets wait long for tokens" (
  seed: u16,
  mode: Mode,
) {
  var rng = random.new(seed)
  (plan, ports) = crowded_run(:slow, edit rng, is_ranked: false)
  judge_run(plan, ports, mode)
}

test "the referee accepts every packet and the report, where the dues don't fit under the link" (
  seed: u16,
  mode: Mode,
) {
  var rng = random.new(seed)
  (plan, ports) = crowded_run(:full_link, edit rng, is_ranked: false)
  judge_run(plan, ports, mode)
}

test "the referee accepts every packet and the report, with priorities and weights" (
  kind: PlanKind,
  seed: u16,
  mode: Mode,
) {
  var rng = random.new(seed)
  (plan, ports) = crowded_run(kind, edit rng, is_ranked: true)
  judge_run(plan, ports, mode)
}

test "the referee accepts every packet and the report, where several sources compete" (
  seed: u16,
  mode: Mode,
) {
  var rng = random.new(seed)
  (plan, ports) = crowded_run(:nested, edit rng, is_ranked: true)
  judge_run(plan, ports, mode)
}

test "the referee accepts every packet and the report, where classes gain more than they can spend" (
  seed: u16,
  mode: Mode,
) {
  var rng = random.new(seed)
  (plan, ports) = lopsided_run(edit rng)
  judge_run(plan, ports, mode)
}

test "the referee accepts every packet and the report, where waits begin and end within a tick" (
  seed: u16,
  mode: Mode,
) {
  var rng = random.new(seed)
  (plan, ports) = waiting_run(edit rng)
  judge_run(plan, ports, mode)
}

// A long search found this input, on which a site got two places among the sources that were ready.
test "a run ends, though a team chooses again before its site's nominee has had its round" {
  plan = ranked_plan_of(
    "link,,46,46,,, s,link,24,60,,0,24 t,link,20,60,,0,1 "
      + "s0,s,11,40,,0,13 s0a,s0,4,20,20,3,1 s0b,s0,0,20,20,0,4 "
      + "s1,s,4,40,,0,4 s1a,s1,4,20,20,0,7 s1b,s1,0,20,20,3,22 "
      + "t0,t,13,40,,3,40 t0a,t0,4,20,20,3,1 t0b,t0,0,20,20,3,4 "
      + "t1,t,7,40,,3,4 t1a,t1,4,20,20,0,6 t1b,t1,0,20,20,0,4"
  )
  ports = traces_of(plan, [
    repeated_packets(
      "0,t0b,4,16 1,t0b,7,6 1,t1a,7,1 2,s0a,10,4 2,t1a,1,10 2,s1b,4,13 2,t1b,1,14 "
        + "18,t0a,4,14 21,s1a,7,12 21,s1b,4,1 21,s0a,4,10"
    ),
    repeated_packets("0,s0b,11,2 1,t0b,11,13 1,s0a,2,10 3,s1a,11,12 18,t1b,8,6 20,t1a,5,16"),
    repeated_packets("0,t1a,6,1 1,s1b,12,8 2,t1b,3,1 18,t1a,9,9 19,s0b,12,5 20,s0a,12,9"),
  ])
  judge_run(plan, ports, :concurrent)
}

test "with priorities and weights, ports that go in turn repeat the results of an even race" (
  kind: PlanKind,
  seed: u16,
) {
  var rng = random.new(seed)
  (plan, ports) = crowded_run(kind, edit rng, is_ranked: true)
  expect simulate(only: [], () => run(plan, ports, :in_turn)) == run(plan, ports, :concurrent)
}

// ## Ceilings that are above an ancestor's

// Only the flags may differ, as they name the plan's own ceilings.
fn expect_same_with_raised_ceilings(plan: Plan, ports: [Trace], edit rng: random.Rng) {
  results = [plan, with_raised_ceilings(plan, edit rng)].map(version => {
    run(version, copy ports, :in_turn)
      .map(class => ClassResult { ..class, starvation: Starvation() })
  })

  expect results[0] == results[1]
}

test "raising a ceiling that's as high as an ancestor's changes nothing that's sent or dropped" (
  kind: PlanKind,
  is_ranked: Bool,
  seed: u16,
) {
  var rng = random.new(seed)
  (plan, ports) = crowded_run(kind, edit rng, is_ranked)
  expect_same_with_raised_ceilings(plan, ports, edit rng)
}

// Each group's ceiling is the link's, and many of its classes tie, with packets that only just fit.
test "raising a source's ceiling that's as high as the link's doesn't even change the lots" (
  seed: u16,
) {
  var rng = random.new(seed), rows = "link,,40,40,,,", packets = ""
  for i in 0..2 { rows.add(" g{i},link,20,40,,,1") }
  for i in 0..8 {
    rows.add(" c{i},g{i % 2},{rng.below(5)},40,,,1")
    for _ in 0..40 {
      packets.add("0,c{i},{rng.between(1, if rng.chance(0.2) { 40 } else { 4 })}\n")
    }
  }

  plan = ranked_plan_of(rows)
  expect_same_with_raised_ceilings(plan, traces_of(plan, [packets]), edit rng)
}

// ## Cutting packets

// The link could send a piece of 100 bytes, but not one of 101. The last piece of 222 is sent.
test "a class whose pieces are too large for it is flagged by the smallest of them" {
  plan = plan_of("link,,100,100, web,link,20,20,")
  cases: List<(Int, PacketSize, Int)> = [(300, 100, 1), (303, 101, 0), (302, 101, 1), (222, 101, 0)]
  for (size, mtu, flags) in cases {
    web = run(plan, traces_of(plan, [flow("web", size, 1)]), mtu: mtu)[1]
    expect web.tally.dropped_as_too_large == 1 and web.starved().size == flags
  }
}

// Whole pieces have one size on every port, so the referee needs each class to be on just one.
test "the referee accepts every piece and the report, where packets are cut" (
  kind: PlanKind,
  is_ranked: Bool,
  seed: u16,
  mode: Mode,
) {
  (plan, ports, mtu) = cut_run(kind, is_ranked, seed)
  judge_run(plan, one_port_each(plan, ports), mode, mtu)
}

// Returns all that the report shows of a class, but for the table of packets.
fn ClassResult.apart_from_packets(self) -> (ClassResult, Map<ClassId, Int>, Int?) {
  (ClassResult { ..self, tally: Tally() }, @tally.borrowed, @tally.active_ticks())
}

test "pieces fare just as they would if the traces listed them as packets" (
  kind: PlanKind,
  is_ranked: Bool,
  seed: u16,
) {
  (plan, ports, mtu) = cut_run(kind, is_ranked, seed)
  listed = ports.map(port => {
    rows = port.packets.flat_map(packet => {
      name = plan.classes[packet.class].name
      piece_sizes(packet.size, mtu).map(size => "{packet.tick},{name},{size}\n")
    })

    rows.join("")
  })

  expect run(plan, ports, :in_turn, mtu).map(class => class.apart_from_packets())
    == run(plan, traces_of(plan, listed), :in_turn).map(class => class.apart_from_packets())
}

test "an MTU changes nothing if no packet is larger" (kind: PlanKind, is_ranked: Bool, seed: u16) {
  (plan, ports, _) = cut_run(kind, is_ranked, seed)
  sizes = ports.flat_map(port => port.packets.map(packet => packet.size))
  largest = sizes.max() else panic("there's a packet")
  expect run(plan, ports, :in_turn, largest + each(0, 1)) == run(plan, ports, :in_turn)
}

test "each packet counts once, where several ports race to send one class's pieces" (
  kind: PlanKind,
  is_ranked: Bool,
  seed: u16,
) {
  (plan, ports, mtu) = cut_run(kind, is_ranked, seed)
  _ = run_and_count(plan, ports, :concurrent, mtu)
}
