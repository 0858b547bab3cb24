import sim
import tasks
import ./flows {
  Burst, Bursts, ClassSeeds, PlanKind, SmallPositive, bystanders, crowded_run, cut_run, emptying,
  flow, generated_plan, generated_traces, lopsided_run, one_port_each, piece_sizes, plan_of,
  ranked_plan_of, repeated_packets, traces_of, waiting_run, with_raised_ceilings,
}
import ./recording { recorded_ticks, sent_between }
import ./referee { Referee }
import ./report
import ./runs { run_plain, run_ranked, throughput }

test "ports share one ceiling" {
  got = run_plain("link,,100,100, web,link,10,30,", List.filled(3, flow("web", 10, 4)))
  expect got["web"].sent_bytes == 120 and got["link"].sent_bytes == 120
  expect got["web"].peak == 30 and got["web"].tally.active_ticks() == 4

  // It starts with 40 tokens, and earns 10 in each of three more ticks.
  expect got["web"].tally.borrowed == Map.of_pairs([(0, 50)])
}

test "each port has its own queue, which drops from the tail" {
  got = run_plain("link,,10,10,2", [flow("link", 10, 5), flow("link", 10, 2) + flow("link", 11, 1)])
  tally = got["link"].tally
  expect tally.offered == 8 and tally.sent() == 4
  expect tally.dropped_when_full == 3 and tally.dropped_as_too_large == 1
  expect tally.delays()?.mean == 1.5 and tally.delays()?.max == 3
}

test "an idle stretch takes no time, and fills the buckets" {
  got = run_plain("link,,1,50,", ["0,link,50\n1000000000000000000,link,50\n"])
  expect got["link"].sent_bytes == 100 and got["link"].tally.delays()?.max == 0
}

// The bucket starts with a packet's worth of tokens, and one more.
test "a long wait for tokens takes no time either" {
  got = run_plain("link,,1,1000000,", [flow("link", 1_000_000, 1000)])
  expect got["link"].tally.sent() == 1000 and got["link"].tally.delays()?.max == 998_999_999
}

// ## The check that no sendable packet is left

// Ends a tick without sending web's packet. Web has 20 tokens of its own and 40 of room, and the
// link has plenty of tokens, and as much room as is given.
fn is_caught(size: Int, link_room: Int, is_any_source_waiting: Bool) -> Bool {
  plan = plan_of("link,,10,100, web,link,10,40, guest,link,0,100,")
  traces = traces_of(plan, [flow("web", size, 1)])
  tasks.isolated(() => {
    var cells = tree.full_buckets(plan), starvation = List.filled(3, Starvation())
    var ports = Ports(plan, traces, no_mtu)
    with Buckets = edit cells {
      _ = tree.charge(plan.path(1), 40, tree.Terms { payers: 1 })
      tree.start_tick(plan, 1, [false; 3])
      _ = tree.charge(plan.path(2), 100 - link_room, tree.Terms { payers: 1 })
      ports.admit_arrivals(plan, 0)
      judge_unsent_packets(plan, ports, is_any_source_waiting, edit starvation, 0)
    }

    false
  }) catch stop {
    stop.reason is :panic
  }
}

test "a packet that its class's own tokens cover is caught, even if a source is waiting" {
  sim.allow_panics(1)
  expect is_caught(20, link_room: 20, is_any_source_waiting: each(false, true))
}

test "a packet that has to borrow is caught just if no source is waiting" {
  sim.allow_panics(1)
  expect is_caught(21, link_room: 21, is_any_source_waiting: false)
  expect not is_caught(21, link_room: 21, is_any_source_waiting: true)
}

test "a packet that a ceiling has no room for may be left" {
  is_any_source_waiting = each(false, true)
  expect not is_caught(20, link_room: 19, is_any_source_waiting: is_any_source_waiting)
  expect not is_caught(41, link_room: 99, is_any_source_waiting: is_any_source_waiting)
}

// ## Generated plans and traces

fn all_buckets(plan: Plan) -> List<Bucket> {
  List.filled_by(plan.classes.size, id => Buckets.get(id))
}

fn are_buckets_sound(plan: Plan) -> Bool {
  buckets = all_buckets(plan)
  var children_charged = buckets.map(_ => 0), children_sent = buckets.map(_ => 0)
  for id, class in reverse plan.classes {
    bucket = buckets[id]
    if bucket.tokens < 0 or bucket.sent_this_tick > class.ceiling { return false }
    if not class.is_leaf {
      if bucket.charged != children_charged[id] { return false }
      if bucket.sent_this_tick != children_sent[id] { return false }
    }

    if class.parent is some(parent) {
      children_charged[parent] += bucket.charged
      children_sent[parent] += bucket.sent_this_tick
    }
  }

  true
}

// Runs the ports in many orders, and checks the buckets at every moment. Afterward, each packet has
// to count once in its class and in each ancestor.
fn run_and_count(plan: Plan, ports: [Trace], mode: Mode, mtu: PacketSize) -> List<ClassResult> {
  var cells = tree.full_buckets(plan)
  results = with Buckets = edit cells {
    always(
      () => are_buckets_sound(plan),
      () => simulate(only: [], () => drain(plan, ports, mode, mtu)),
    )
  }

  for id, class in results {
    offered =
      ports.flat_map(port => port.packets.filter(packet => plan.path(packet.class).ids.has(id)))
    dropped = class.tally.dropped_when_full + class.tally.dropped_as_too_large
    expect class.tally.offered == offered.size and class.tally.sent() + dropped == offered.size
    expect (class.sent_bytes == offered.sum(packet => packet.size)) == (dropped == 0)
  }

  results
}

test "the rules hold at every moment, in any order of the ports" (
  seeds: ClassSeeds,
  a: Bursts,
  b: Bursts,
  c: Bursts,
  mode: Mode,
) {
  plan = generated_plan(seeds)
  ports = generated_traces(plan, [a, b, c])
  results = run_and_count(plan, ports, mode, no_mtu)
  for id, class in plan.classes {
    ClassResult { sent_bytes, peak, tally, .. } = results[id]
    expect tally.borrowed.all((lender, _) => plan.path(id).ids[1..].has(lender))

    // What it didn't borrow was earned, or was in the buckets of its subtree at the start.
    ticks = tally.active_ticks() else continue
    first_fill = plan.classes
      .filter(below => plan.find(below.name) is some(below_id) and plan.path(below_id).ids.has(id))
      .sum(below => below.rate + below.lowest_ceiling)
    expect sent_bytes - tally.borrowed.values().sum() <= first_fill + class.rate * (ticks - 1)
    expect peak <= class.ceiling and sent_bytes <= peak * ticks
  }
}

test "ports that go in turn give the same results in any order of tasks" (
  seeds: ClassSeeds,
  a: Bursts,
  b: Bursts,
) {
  plan = generated_plan(seeds)
  ports = generated_traces(plan, [a, b])
  expect simulate(only: [], () => run(plan, ports, :in_turn)) == run(plan, ports, :in_turn)
}

// Outside a simulation, a test's tasks run in their usual order.
test "ports that go in turn give the results of a race in which no port is held up" (seed: u16) {
  var rng = random.new(seed)
  (plan, ports) = crowded_run(:crowded, edit rng, is_ranked: false)
  expect run(plan, ports, :in_turn) == run(plan, ports, :concurrent)
}

// ## Priorities and weights

test "a better priority borrows first, and a worse one still gets its rate" {
  got = run_ranked("link,,100,100,,, backup,link,20,100,,7,1000 video,link,0,100,,0,", [
    flow("backup", 10, 110),
    flow("video", 10, 400),
  ])
  expect throughput(got["video"]) >= 75 and throughput(got["backup"]) <= 25
}

test "a class on four ports gets one share, which its queues split evenly" {
  plan = ranked_plan_of("link,,800,800,,, wide,link,0,800,,,1 narrow,link,0,800,,,")
  wide = List.filled_by(4, port => flow("wide", [5, 10, 20, 25][port], 400))
  _ = run(plan, traces_of(plan, wide + [flow("narrow", 10, 900)]))
  expect sent_between(plan, "narrow", 2, 12) == 4000
  by_size =
    recorded_ticks(plan)[5].sends.filter(send => send.class == 1).group_by(send => send.size)
  expect by_size.size == 4 and by_size.all((size, sends) => (size * sends.size - 100).abs() <= 25)
}

test "a packet that doesn't fit holds nobody back" {
  got = run_ranked(
    "link,,100,100,,, voice,link,60,60,,, video,link,0,100,,0, backup,link,0,40,,7,",
    [flow("voice", 60, 1, ticks: 20) + flow("video", 50, 1) + flow("backup", 40, 20)],
  )
  expect throughput(got["backup"]) == 40 and got["video"].tally.delays()?.max == 20
}

// The first three ticks use up the leaves' own tokens. Then video sends 60 while web sends 41,
// which leaves the link no room for another of video's, so backup has the rest to catch up.
test "a source chooses again as soon as packets from outside it leave no room for its choice" {
  plan = ranked_plan_of(
    "link,,130,130,,, office,link,0,130,,, video,office,0,130,,0, backup,office,0,130,,1, "
      + "guests,link,0,130,,, web,guests,0,130,,,"
  )
  busy = "3,video,30\n".repeat(3) + "3,backup,1\n3,web,1\n".repeat(80)
  _ = run(plan, traces_of(plan, ["0,video,130\n1,backup,130\n2,web,130\n" + busy]))
  expect ["video", "web", "backup"].map(name => sent_between(plan, name, 3, 4)) == [60, 41, 29]
}

fn ClassResult.borrowed(self) -> Int { @tally.borrowed.values().sum() }

test "over 1,000 ticks, a ceiling that means no limit leaves the better priority its packets" {
  got = run_ranked("link,,12500,12500,,, video,link,0,12500,10,0, backup,link,0,1000000000,10,7,", [
    flow("video", 1250, 10, ticks: 1000) + flow("backup", 1250, 10, ticks: 1000),
  ])
  expect got["video"].tally.sent() == 9990
}

// The figures are rounded, and ties go by lot, so each may be a packet off.
test "over 1,000 ticks, siblings with rates of their own borrow 8 to 1" {
  cases: List<(Text, Size, Int, Int)> = [
    (
      "link,,12000,15000,,, gold,link,4750,15000,10,,8 bronze,link,4750,15000,10,,1",
      8,
      2_234_000,
      280_000,
    ),
    (
      "link,,12500,12500,,, office,link,6000,8000,,, gold,office,2000,8000,10,,8 "
        + "bronze,office,2000,8000,10,,1",
      6,
      3_103_000,
      393_500,
    ),
  ]
  for (rows, count, gold, bronze) in cases {
    got = run_ranked(rows, [
      flow("gold", 1500, count, ticks: 1000) + flow("bronze", 1500, count, ticks: 1000),
    ])
    expect (got["gold"].borrowed() - gold).abs() <= 1500
    expect (got["bronze"].borrowed() - bronze).abs() <= 1500
  }
}

test "over 1,000 ticks, a better priority loses no large packet to its sibling's small ones" {
  got = run_ranked(
    "link,,12500,12500,,, office,link,1000,2000,,, video,office,0,2000,4,0, backup,office,0,2000,40,7,",
    [flow("video", 1500, 1, ticks: 1000) + flow("backup", 100, 30, ticks: 1000)],
  )
  expect got["video"].tally.sent() == 1000
}

// The office's due can't cover video's packet. Once guest has sent 50 of its saved tokens, that
// packet doesn't fit under the link, so backup has the due before guest goes on.
test "a due that was waiting goes before a later step as soon as its wait ends" {
  plan = ranked_plan_of(
    "link,,100,100,,, office,link,30,100,,, video,office,0,100,,0, backup,office,0,100,,1, "
      + "guest,link,0,100,,,"
  )
  busy =
    flow("video", 60, 1, from: 2) + flow("backup", 10, 9, from: 2) + flow("guest", 10, 10, from: 2)
  _ = run(plan, traces_of(plan, [emptying(plan, ["video", "backup"]) + busy]))
  expect ["video", "guest", "backup"].map(name => sent_between(plan, name, 2, 3)) == [0, 70, 30]
}

// Video's packet is too large for the team's due, so the site's goes to mail. That leaves the link
// no room for video, which ends the team's wait while voice still has packets.
test "a due that was waiting takes nothing from a class that stays within its rate" {
  plan = ranked_plan_of(
    "link,,150,150,,, voice,link,50,50,,, site,link,100,150,,, team,site,50,150,,1, "
      + "video,team,0,150,,0, backup,team,0,150,,1, mail,site,0,150,,0,"
  )
  mail = flow("mail", 10, 1, from: 3)
  others =
    flow("voice", 10, 5, from: 3) + flow("video", 60, 1, from: 3) + flow("backup", 10, 5, from: 3)
  ports = [emptying(plan, ["video", "backup", "mail"]) + others] + List.filled(10, mail)
  _ = run(plan, traces_of(plan, ports))
  expect ["voice", "mail", "backup"].map(name => sent_between(plan, name, 3, 4)) == [50, 90, 10]
}

type SmallWeight = Int where 1 <= it <= 20

// The link's ceiling is never in the way, so a packet only ever has to wait for its tokens. The two
// classes may be the children of the link, or of a parent whose due they go on.
test "two siblings borrow in proportion to their weights, however long the run is" (
  weights: (SmallWeight, SmallWeight),
  size: SmallPositive,
  has_parent: Bool,
  is_on_two_ports: Bool,
  mode: Mode,
) {
  (above, parent) = if has_parent { ("office,link,30,40,,,", "office") } else { ("", "link") }
  siblings = "a,{parent},0,40,,,{weights.0} b,{parent},0,40,,,{weights.1}"
  plan = ranked_plan_of("link,,30,40,,, {siblings} {above}")
  (a, b) = (flow("a", size, 1300 / size), flow("b", size, 1300 / size))
  _ = run(plan, traces_of(plan, if is_on_two_ports { [a + b, a] } else { [a, b] }), mode)

  // Each has spent its own tokens by then.
  ticks = recorded_ticks(plan)[6..30]
  ids = ["a", "b"].map(name => plan.find(name) else panic("it's in the plan"))
  var lead = 0
  for tick in ticks {
    lead += tick.sent_by(ids[0]) * weights.1 - tick.sent_by(ids[1]) * weights.0
    expect lead.abs() <= size * (weights.0 + weights.1) + 2 * weights.0 * weights.1
  }
}

// a and b have packets of one size, and the link's ceiling, so either could go whenever the other
// could. Their first packets use up their own tokens, so they borrow every byte of the later ones.
// They may have children or a parent, and a may be on two ports.
test "two siblings that could go at the same moments borrow by weight, whatever the others send" (
  seed: u16,
  mode: Mode,
) {
  var rng = random.new(seed)
  rate = rng.between(20, 100)
  ceiling = rate + if rng.chance(0.5) { 0 } else { rng.below(50) }
  heaviest = [5, 100, 1000][rng.below(3)]
  weights = [rng.between(1, heaviest), rng.between(1, heaviest)]
  (size, count) = (rng.between(rate / 5, rate), 60)
  (parent, has_children) = (if rng.chance(0.5) { "link" } else { "office" }, rng.chance(0.3))
  var rows = "link,,{rate},{ceiling},,,", first = ""
  if parent == "office" { rows.add(" office,link,{rng.between(8, rate)},{ceiling},,,") }
  leaves = ["a", "b"].map(name => if has_children { "{name}_child" } else { "{name}" })
  first_count = if has_children { 2 } else { 1 }
  for i, name in ["a", "b"] {
    rows.add(" {name},{parent},0,{ceiling},,1,{weights[i]}")
    if has_children { rows.add(" {leaves[i]},{name},0,{ceiling},,,") }
    first.add(flow(leaves[i], ceiling, 1, ticks: first_count, from: 2 * i))
  }

  (other_rows, others) = bystanders(parent, ceiling, edit rng)
  plan = ranked_plan_of(rows + other_rows)
  half = flow(leaves[0], size, count / 2, from: 4)
  var ports: List<Text> = [first + half, flow(leaves[1], size, count, from: 4), others]
  ports[rng.below(3)].add(half)
  _ = run(plan, traces_of(plan, ports), mode)

  ids = leaves.map(name => plan.find(name) else panic("it's in the plan"))
  senders =
    recorded_ticks(plan).flat_map(tick => tick.sends).filter_map(send => ids.find(send.class))
  var borrowed = [0, 0]
  for i in senders[2 * first_count..] {
    // Before its packet, the sender was less than one gain ahead of its share.
    expect borrowed[i] * weights[1 - i] < (borrowed[1 - i] + weights[1 - i]) * weights[i]
    borrowed[i] += size
    if borrowed[i] == count * size { break }
  }

  expect borrowed.has(count * size)
}

// a and b have packets of one size, and no ceiling but their ancestors'. Each has any rate, and up
// to two parents between it and the link may lend to it. Others may send too.
test "two siblings that are always backlogged borrow by weight, whatever the rates and whoever lends" (
  seed: u16,
  mode: Mode,
) {
  var rng = random.new(seed)
  (size, count) = (rng.between(5, 30), 80)
  rates = [rng.below(2 * size), rng.below(2 * size)]
  weights = [rng.between(1, 9), rng.between(1, if rng.chance(0.8) { 9 } else { 1000 })]
  names = ["office", "site"][..rng.below(3)] + ["link"]
  var rows = "", rate = rates[0] + rates[1] + 8
  for i, name in names {
    rate += rng.below(size)
    ceiling = max(rate, size) + rng.below(3 * size)
    rows.add("{name},{names.get(i + 1) else ""},{rate},{ceiling},,, ")
  }

  rows.add(
    "a,{names[0]},{rates[0]},1000,,1,{weights[0]} b,{names[0]},{rates[1]},1000,,1,{weights[1]}"
  )
  (other_rows, others) = if rng.chance(0.5) {
    bystanders(names[0], size, edit rng)
  } else {
    ("", "")
  }

  plan = ranked_plan_of(rows + other_rows)
  var ports: List<Text> = [flow("a", size, count), others]
  ports[rng.below(2)].add(flow("b", size, count))
  _ = run(plan, traces_of(plan, ports), mode)

  ids = ["a", "b"].map(name => plan.find(name) else panic("it's in the plan"))
  var borrowed = [0, 0], sent = [0, 0]
  for send in recorded_ticks(plan).flat_map(tick => tick.sends) {
    i = ids.find(send.class) else continue

    // Before it borrowed, the sender was less than one gain ahead of its share.
    if send.borrowed > 0 {
      expect borrowed[i] * weights[1 - i] < (borrowed[1 - i] + weights[1 - i]) * weights[i]
    }

    borrowed[i] += send.borrowed
    sent[i] += 1
    if sent[i] == count { break }
  }

  expect sent.has(count)
}

// While voice sends, only small's packets fit beside it. The first two ticks use up the others' own
// tokens.
test "a class's head start has a bound that doesn't depend on how long it was held back" (
  seed: u16,
  mode: Mode,
) {
  var rng = random.new(seed)
  (held_weight, small_weight) = (rng.between(1, 50), rng.between(1, 50))
  (held_size, small_size) = (rng.between(41, 100), rng.between(5, 20))
  wait = rng.between(1, 100)
  plan = ranked_plan_of(
    "link,,100,100,,, voice,link,60,60,,, held,link,0,100,,,{held_weight} "
      + "small,link,0,100,30,,{small_weight}"
  )
  ports = traces_of(plan, [
    flow("voice", 60, 1, ticks: wait, from: 2),
    "0,held,100\n" + flow("held", held_size, 20, from: 2),
    "1,small,100\n" + flow("small", small_size, 20, ticks: wait + 10, from: 2),
  ])
  _ = run(plan, ports, mode)
  expect sent_between(plan, "held", 2, 2 + wait) == 0

  // Held's lead is at most the first mark, and small may be a packet in debt.
  first_mark = Int(100).ceil_div(max(held_weight, small_weight))
  bound = ((first_mark + 1) * small_weight + small_size) * held_weight
  var ahead = 0
  for send in recorded_ticks(plan)[2 + wait..12 + wait].flat_map(tick => tick.sends) {
    if send.class == plan.find("held") {
      expect ahead < bound
      ahead += send.size * small_weight
    } else {
      ahead -= send.size * held_weight
    }
  }
}

// One small packet leaves no room for a large one, and the small class starts most ticks with
// credit.
test "large packets get their share, though they only fit at the start of a tick" {
  plan = ranked_plan_of("link,,100,100,,, large,link,0,100,,,95 small,link,0,100,,,95")
  _ = run(plan, traces_of(plan, [flow("large", 100, 80), flow("small", 10, 800)]))
  expect (sent_between(plan, "large", 2, 102) - 5000).abs() <= 200
}

// ## Runs that the referee follows

fn judge_run(plan: Plan, ports: [Trace], mode: Mode, mtu: PacketSize = no_mtu) {
  var cells = tree.full_buckets(plan), referee = Referee(plan, ports, mtu)
  results = with Buckets = edit cells {
    with Buckets = edit referee {
      always(
        () => are_buckets_sound(plan) and Buckets.accounts_for_every_token(all_buckets(plan)),
        () => simulate(only: [], () => drain(plan, ports, mode, mtu)),
      )
    }
  }

  referee.judge_end(report.render(plan, results))
}

test "the referee accepts every packet and the report, in any order of the ports" (
  seeds: ClassSeeds,
  a: Bursts,
  b: Bursts,
  mode: Mode,
) {
  plan = generated_plan(seeds)
  odd = a.map(burst => Burst { ..burst, size: burst.size.round_up(2) - 1 })
  even = b.map(burst => Burst { ..burst, size: burst.size.round_up(2) })
  judge_run(plan, generated_traces(plan, [odd, even]), mode)
}

test "the referee accepts every packet and the report, where many queues compete" (
  seed: u16,
  mode: Mode,
) {
  var rng = random.new(seed)
  (plan, ports) = crowded_run(:crowded, edit rng, is_ranked: false)
  judge_run(plan, ports, mode)
}

test "the referee accepts every packet and the report, where packets wait long for tokens" (
  seed: u16,
  mode: Mode,
) {
  var rng = random.new(seed)
  (plan, ports) = crowded_run(:slow, edit rng, is_ranked: false)
  judge_run(plan, ports, mode)
}

test "the referee accepts every packet and the report, where the dues don't fit under the link" (
  seed: u16,
  mode: Mode,
) {
  var rng = random.new(seed)
  (plan, ports) = crowded_run(:full_link, edit rng, is_ranked: false)
  judge_run(plan, ports, mode)
}

test "the referee accepts every packet and the report, with priorities and weights" (
  kind: PlanKind,
  seed: u16,
  mode: Mode,
) {
  var rng = random.new(seed)
  (plan, ports) = crowded_run(kind, edit rng, is_ranked: true)
  judge_run(plan, ports, mode)
}

test "the referee accepts every packet and the report, where several sources compete" (
  seed: u16,
  mode: Mode,
) {
  var rng = random.new(seed)
  (plan, ports) = crowded_run(:nested, edit rng, is_ranked: true)
  judge_run(plan, ports, mode)
}

test "the referee accepts every packet and the report, where classes gain more than they can spend" (
  seed: u16,
  mode: Mode,
) {
  var rng = random.new(seed)
  (plan, ports) = lopsided_run(edit rng)
  judge_run(plan, ports, mode)
}

test "the referee accepts every packet and the report, where waits begin and end within a tick" (
  seed: u16,
  mode: Mode,
) {
  var rng = random.new(seed)
  (plan, ports) = waiting_run(edit rng)
  judge_run(plan, ports, mode)
}

// A long search found this input, on which a site got two places among the sources that were ready.
test "a run ends, though a team chooses again before its site's nominee has had its round" {
  plan = ranked_plan_of(
    "link,,46,46,,, s,link,24,60,,0,24 t,link,20,60,,0,1 "
      + "s0,s,11,40,,0,13 s0a,s0,4,20,20,3,1 s0b,s0,0,20,20,0,4 "
      + "s1,s,4,40,,0,4 s1a,s1,4,20,20,0,7 s1b,s1,0,20,20,3,22 "
      + "t0,t,13,40,,3,40 t0a,t0,4,20,20,3,1 t0b,t0,0,20,20,3,4 "
      + "t1,t,7,40,,3,4 t1a,t1,4,20,20,0,6 t1b,t1,0,20,20,0,4"
  )
  ports = traces_of(plan, [
    repeated_packets(
      "0,t0b,4,16 1,t0b,7,6 1,t1a,7,1 2,s0a,10,4 2,t1a,1,10 2,s1b,4,13 2,t1b,1,14 "
        + "18,t0a,4,14 21,s1a,7,12 21,s1b,4,1 21,s0a,4,10"
    ),
    repeated_packets("0,s0b,11,2 1,t0b,11,13 1,s0a,2,10 3,s1a,11,12 18,t1b,8,6 20,t1a,5,16"),
    repeated_packets("0,t1a,6,1 1,s1b,12,8 2,t1b,3,1 18,t1a,9,9 19,s0b,12,5 20,s0a,12,9"),
  ])
  judge_run(plan, ports, :concurrent)
}

test "with priorities and weights, ports that go in turn repeat the results of an even race" (
  kind: PlanKind,
  seed: u16,
) {
  var rng = random.new(seed)
  (plan, ports) = crowded_run(kind, edit rng, is_ranked: true)
  expect simulate(only: [], () => run(plan, ports, :in_turn)) == run(plan, ports, :concurrent)
}

// ## Ceilings that are above an ancestor's

// Only the flags may differ, as they name the plan's own ceilings.
fn expect_same_with_raised_ceilings(plan: Plan, ports: [Trace], edit rng: random.Rng) {
  results = [plan, with_raised_ceilings(plan, edit rng)].map(version => {
    run(version, copy ports, :in_turn)
      .map(class => ClassResult { ..class, starvation: Starvation() })
  })

  expect results[0] == results[1]
}

test "raising a ceiling that's as high as an ancestor's changes nothing that's sent or dropped" (
  kind: PlanKind,
  is_ranked: Bool,
  seed: u16,
) {
  var rng = random.new(seed)
  (plan, ports) = crowded_run(kind, edit rng, is_ranked)
  expect_same_with_raised_ceilings(plan, ports, edit rng)
}

// Each group's ceiling is the link's, and many of its classes tie, with packets that only just fit.
test "raising a source's ceiling that's as high as the link's doesn't even change the lots" (
  seed: u16,
) {
  var rng = random.new(seed), rows = "link,,40,40,,,", packets = ""
  for i in 0..2 { rows.add(" g{i},link,20,40,,,1") }
  for i in 0..8 {
    rows.add(" c{i},g{i % 2},{rng.below(5)},40,,,1")
    for _ in 0..40 {
      packets.add("0,c{i},{rng.between(1, if rng.chance(0.2) { 40 } else { 4 })}\n")
    }
  }

  plan = ranked_plan_of(rows)
  expect_same_with_raised_ceilings(plan, traces_of(plan, [packets]), edit rng)
}

// ## Cutting packets

// Whole pieces have one size on every port, so the referee needs each class to be on just one.
test "the referee accepts every piece and the report, where packets are cut" (
  kind: PlanKind,
  is_ranked: Bool,
  seed: u16,
  mode: Mode,
) {
  (plan, ports, mtu) = cut_run(kind, is_ranked, seed)
  judge_run(plan, one_port_each(plan, ports), mode, mtu)
}

// Returns all that the report shows of a class, but for the table of packets.
fn ClassResult.apart_from_packets(self) -> (ClassResult, Map<ClassId, Int>, Int?) {
  (ClassResult { ..self, tally: Tally() }, @tally.borrowed, @tally.active_ticks())
}

test "pieces fare just as they would if the traces listed them as packets" (
  kind: PlanKind,
  is_ranked: Bool,
  seed: u16,
) {
  (plan, ports, mtu) = cut_run(kind, is_ranked, seed)
  listed = ports.map(port => {
    rows = port.packets.flat_map(packet => {
      name = plan.classes[packet.class].name
      piece_sizes(packet.size, mtu).map(size => "{packet.tick},{name},{size}\n")
    })

    rows.join("")
  })

  expect run(plan, ports, :in_turn, mtu).map(class => class.apart_from_packets())
    == run(plan, traces_of(plan, listed), :in_turn).map(class => class.apart_from_packets())
}

test "an MTU changes nothing if no packet is larger" (kind: PlanKind, is_ranked: Bool, seed: u16) {
  (plan, ports, _) = cut_run(kind, is_ranked, seed)
  sizes = ports.flat_map(port => port.packets.map(packet => packet.size))
  largest = sizes.max() else panic("there's a packet")
  expect run(plan, ports, :in_turn, largest + each(0, 1)) == run(plan, ports, :in_turn)
}

test "each packet counts once, where several ports race to send one class's pieces" (
  kind: PlanKind,
  is_ranked: Bool,
  seed: u16,
) {
  (plan, ports, mtu) = cut_run(kind, is_ranked, seed)
  _ = run_and_count(plan, ports, :concurrent, mtu)
}
