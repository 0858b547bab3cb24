// Checks whole runs against the rules that must always hold, in many orders of the ports.
import sim
import tasks
import ./flows {
  Burst, Bursts, ClassSeeds, PlanKind, crowded_run, cut_run, flow, generated_plan, generated_traces,
  lopsided_run, one_port_each, plan_of, ranked_plan_of, repeated_packets, traces_of, waiting_run,
  with_raised_ceilings,
}
import ./referee { Referee }
import ./report

// ## The check that no sendable packet is left

// Ends a tick without sending web's packet. Web has 20 tokens of its own and 40 of room, and the
// link has plenty of tokens, and as much room as is given.
fn is_caught(size: Int, link_room: Int, is_any_source_waiting: Bool) -> Bool {
  plan = plan_of("link,,10,100, web,link,10,40, guest,link,0,100,")
  traces = traces_of(plan, [flow("web", size, 1)])
  tasks.isolated(() => {
    var cells = tree.full_buckets(plan), starvation = List.filled(3, Starvation())
    var ports = Ports(plan, traces, no_mtu)
    with Buckets = edit cells {
      _ = tree.charge(plan.path(1), 40, tree.Terms { payers: 1 })
      tree.start_tick(plan, 1, [false; 3])
      _ = tree.charge(plan.path(2), 100 - link_room, tree.Terms { payers: 1 })
      ports.admit_arrivals(plan, 0)
      judge_unsent_packets(plan, ports, is_any_source_waiting, edit starvation, 0)
    }

    false
  }) catch stop {
    stop.reason is :panic
  }
}

test "a packet that its class's own tokens cover is caught, even if a source is waiting" {
  sim.allow_panics(1)
  expect is_caught(20, link_room: 20, is_any_source_waiting: each(false, true))
}

test "a packet that has to borrow is caught just if no source is waiting" {
  sim.allow_panics(1)
  expect is_caught(21, link_room: 21, is_any_source_waiting: false)
  expect not is_caught(21, link_room: 21, is_any_source_waiting: true)
}

test "a packet that a ceiling has no room for may be left" {
  is_any_source_waiting = each(false, true)
  expect not is_caught(20, link_room: 19, is_any_source_waiting: is_any_source_waiting)
  expect not is_caught(41, link_room: 99, is_any_source_waiting: is_any_source_waiting)
}

// ## Generated plans and traces

fn all_buckets(plan: Plan) -> List<Bucket> {
  List.filled_by(plan.classes.size, id => Buckets.get(id))
}

fn are_buckets_sound(plan: Plan) -> Bool {
  buckets = all_buckets(plan)
  var children_charged = buckets.map(_ => 0), children_sent = buckets.map(_ => 0)
  for id, class in reverse plan.classes {
    bucket = buckets[id]
    if bucket.tokens < 0 or bucket.sent_this_tick > class.ceiling { return false }
    if not class.is_leaf {
      if bucket.charged != children_charged[id] { return false }
      if bucket.sent_this_tick != children_sent[id] { return false }
    }

    if class.parent is some(parent) {
      children_charged[parent] += bucket.charged
      children_sent[parent] += bucket.sent_this_tick
    }
  }

  true
}

// Runs the ports in many orders, and checks the buckets at every moment. Afterward, each packet has
// to count once in its class and in each ancestor.
fn run_and_count(plan: Plan, ports: [Trace], mode: Mode, mtu: PacketSize) -> List<ClassResult> {
  var cells = tree.full_buckets(plan)
  results = with Buckets = edit cells {
    always(
      () => are_buckets_sound(plan),
      () => simulate(only: [], () => drain(plan, ports, mode, mtu)),
    )
  }

  for id, class in results {
    offered =
      ports.flat_map(port => port.packets.filter(packet => plan.path(packet.class).ids.has(id)))
    dropped = class.tally.dropped_when_full + class.tally.dropped_as_too_large
    expect class.tally.offered == offered.size and class.tally.sent() + dropped == offered.size
    expect (class.sent_bytes == offered.sum(packet => packet.size)) == (dropped == 0)
  }

  results
}

test "the rules hold at every moment, in any order of the ports" (
  seeds: ClassSeeds,
  a: Bursts,
  b: Bursts,
  c: Bursts,
  mode: Mode,
) {
  plan = generated_plan(seeds)
  ports = generated_traces(plan, [a, b, c])
  results = run_and_count(plan, ports, mode, no_mtu)
  for id, class in plan.classes {
    ClassResult { sent_bytes, peak, tally, .. } = results[id]
    expect tally.borrowed.all((lender, _) => plan.path(id).ids[1..].has(lender))

    // What it didn't borrow was earned, or was in the buckets of its subtree at the start.
    ticks = tally.active_ticks() else continue
    first_fill = plan.classes
      .filter(below => plan.find(below.name) is some(below_id) and plan.path(below_id).ids.has(id))
      .sum(below => below.rate + below.lowest_ceiling)
    expect sent_bytes - tally.borrowed.values().sum() <= first_fill + class.rate * (ticks - 1)
    expect peak <= class.ceiling and sent_bytes <= peak * ticks
  }
}

test "ports that go in turn give the same results in any order of tasks" (
  seeds: ClassSeeds,
  a: Bursts,
  b: Bursts,
) {
  plan = generated_plan(seeds)
  ports = generated_traces(plan, [a, b])
  expect simulate(only: [], () => run(plan, ports, :in_turn)) == run(plan, ports, :in_turn)
}

// Outside a simulation, a test's tasks run in their usual order.
test "ports that go in turn give the results of a race in which no port is held up" (seed: u16) {
  var rng = random.new(seed)
  (plan, ports) = crowded_run(:crowded, edit rng, is_ranked: false)
  expect run(plan, ports, :in_turn) == run(plan, ports, :concurrent)
}

// ## Runs that the referee follows

fn judge_run(plan: Plan, ports: [Trace], mode: Mode, mtu: PacketSize = no_mtu) {
  var cells = tree.full_buckets(plan), referee = Referee(plan, ports, mtu)
  results = with Buckets = edit cells {
    with Buckets = edit referee {
      always(
        () => are_buckets_sound(plan) and Buckets.accounts_for_every_token(all_buckets(plan)),
        () => simulate(only: [], () => drain(plan, ports, mode, mtu)),
      )
    }
  }

  referee.judge_end(report.render(plan, results))
}

test "the referee accepts every packet and the report, in any order of the ports" (
  seeds: ClassSeeds,
  a: Bursts,
  b: Bursts,
  mode: Mode,
) {
  plan = generated_plan(seeds)
  odd = a.map(burst => Burst { ..burst, size: burst.size.round_up(2) - 1 })
  even = b.map(burst => Burst { ..burst, size: burst.size.round_up(2) })
  judge_run(plan, generated_traces(plan, [odd, even]), mode)
}

test "the referee accepts every packet and the report, where many queues compete" (
  seed: u16,
  mode: Mode,
) {
  var rng = random.new(seed)
  (plan, ports) = crowded_run(:crowded, edit rng, is_ranked: false)
  judge_run(plan, ports, mode)
}

test "the referee accepts every packet and the report, where packets lack tokens for many ticks" (
  seed: u16,
  mode: Mode,
) {
  var rng = random.new(seed)
  (plan, ports) = crowded_run(:slow, edit rng, is_ranked: false)
  judge_run(plan, ports, mode)
}

test "the referee accepts every packet and the report, where the dues don't fit under the link" (
  seed: u16,
  mode: Mode,
) {
  var rng = random.new(seed)
  (plan, ports) = crowded_run(:full_link, edit rng, is_ranked: false)
  judge_run(plan, ports, mode)
}

test "the referee accepts every packet and the report, with priorities and weights" (
  kind: PlanKind,
  seed: u16,
  mode: Mode,
) {
  var rng = random.new(seed)
  (plan, ports) = crowded_run(kind, edit rng, is_ranked: true)
  judge_run(plan, ports, mode)
}

test "the referee accepts every packet and the report, where several sources compete" (
  seed: u16,
  mode: Mode,
) {
  var rng = random.new(seed)
  (plan, ports) = crowded_run(:nested, edit rng, is_ranked: true)
  judge_run(plan, ports, mode)
}

test "the referee accepts every packet and the report, where classes gain more than they can spend" (
  seed: u16,
  mode: Mode,
) {
  var rng = random.new(seed)
  (plan, ports) = lopsided_run(edit rng)
  judge_run(plan, ports, mode)
}

test "the referee accepts every packet and the report, where waits begin and end within a tick" (
  seed: u16,
  mode: Mode,
) {
  var rng = random.new(seed)
  (plan, ports) = waiting_run(edit rng)
  judge_run(plan, ports, mode)
}

// A long search found this input, on which a site got two places among the sources that were ready.
test "a run ends, though a team chooses again before its site's nominee has had its round" {
  plan = ranked_plan_of(
    "link,,46,46,,, s,link,24,60,,0,24 t,link,20,60,,0,1 "
      + "s0,s,11,40,,0,13 s0a,s0,4,20,20,3,1 s0b,s0,0,20,20,0,4 "
      + "s1,s,4,40,,0,4 s1a,s1,4,20,20,0,7 s1b,s1,0,20,20,3,22 "
      + "t0,t,13,40,,3,40 t0a,t0,4,20,20,3,1 t0b,t0,0,20,20,3,4 "
      + "t1,t,7,40,,3,4 t1a,t1,4,20,20,0,6 t1b,t1,0,20,20,0,4"
  )
  ports = traces_of(plan, [
    repeated_packets(
      "0,t0b,4,16 1,t0b,7,6 1,t1a,7,1 2,s0a,10,4 2,t1a,1,10 2,s1b,4,13 2,t1b,1,14 "
        + "18,t0a,4,14 21,s1a,7,12 21,s1b,4,1 21,s0a,4,10"
    ),
    repeated_packets("0,s0b,11,2 1,t0b,11,13 1,s0a,2,10 3,s1a,11,12 18,t1b,8,6 20,t1a,5,16"),
    repeated_packets("0,t1a,6,1 1,s1b,12,8 2,t1b,3,1 18,t1a,9,9 19,s0b,12,5 20,s0a,12,9"),
  ])
  judge_run(plan, ports, :concurrent)
}

test "with priorities and weights, ports that go in turn repeat the results of an even race" (
  kind: PlanKind,
  seed: u16,
) {
  var rng = random.new(seed)
  (plan, ports) = crowded_run(kind, edit rng, is_ranked: true)
  expect simulate(only: [], () => run(plan, ports, :in_turn)) == run(plan, ports, :concurrent)
}

// ## Ceilings that are above an ancestor's

// Only the flags may differ, as they name the plan's own ceilings.
fn expect_same_with_raised_ceilings(plan: Plan, ports: [Trace], edit rng: random.Rng) {
  results = [plan, with_raised_ceilings(plan, edit rng)].map(version => {
    run(version, copy ports, :in_turn)
      .map(class => ClassResult { ..class, starvation: Starvation() })
  })

  expect results[0] == results[1]
}

test "raising a ceiling that's as high as an ancestor's changes nothing that's sent or dropped" (
  kind: PlanKind,
  is_ranked: Bool,
  seed: u16,
) {
  var rng = random.new(seed)
  (plan, ports) = crowded_run(kind, edit rng, is_ranked)
  expect_same_with_raised_ceilings(plan, ports, edit rng)
}

// Each group's ceiling is the link's, and many of its classes tie, with packets that only just fit.
test "raising a source's ceiling that's as high as the link's doesn't even change the lots" (
  seed: u16,
) {
  var rng = random.new(seed), rows = "link,,40,40,,,", packets = ""
  for i in 0..2 { rows.add(" g{i},link,20,40,,,1") }
  for i in 0..8 {
    rows.add(" c{i},g{i % 2},{rng.below(5)},40,,,1")
    for _ in 0..40 {
      packets.add("0,c{i},{rng.between(1, if rng.chance(0.2) { 40 } else { 4 })}\n")
    }
  }

  plan = ranked_plan_of(rows)
  expect_same_with_raised_ceilings(plan, traces_of(plan, [packets]), edit rng)
}

// ## Cutting packets

// Whole pieces have one size on every port, so the referee needs each class to be on just one.
test "the referee accepts every piece and the report, where packets are cut" (
  kind: PlanKind,
  is_ranked: Bool,
  seed: u16,
  mode: Mode,
) {
  (plan, ports, mtu) = cut_run(kind, is_ranked, seed)
  judge_run(plan, one_port_each(plan, ports), mode, mtu)
}

test "each packet counts once, where several ports race to send one class's pieces" (
  kind: PlanKind,
  is_ranked: Bool,
  seed: u16,
) {
  (plan, ports, mtu) = cut_run(kind, is_ranked, seed)
  _ = run_and_count(plan, ports, :concurrent, mtu)
}
