// Checks what a run costs, by the ticks that it goes through and the buckets that it reads.
import random
import ./flows { crowded_run, flow, plan_of, ranked_plan_of, traces_of }
import ./recording { recorded_ticks }
import ./shaper { run }
import ./runs { run_plain }
import ./tree { Buckets }

test "an idle stretch takes no time, and fills the buckets" {
  got = run_plain("link,,1,50,", ["0,link,50\n1000000000000000000,link,50\n"])
  expect got["link"].sent_bytes == 100 and got["link"].tally.delays()?.max == 0
}

// The bucket starts with a packet's worth of tokens, and one more.
test "a long stretch without enough tokens takes no time either" {
  got = run_plain("link,,1,1000000,", [flow("link", 1_000_000, 1000)])
  expect got["link"].tally.sent() == 1000 and got["link"].tally.delays()?.max == 998_999_999
}

// A packet is worth the tick in which it arrives, the one in which it's sent, and the one after.
test "the ticks that are run depend on the packets, and not on how long they are queued" (
  seed: u16,
  is_ranked: Bool,
) {
  var rng = random.new(seed)
  (plan, ports) = crowded_run(:slow, edit rng, is_ranked, plan_scale: 100, trace_scale: 100)
  tally = run(plan, ports)[0].tally
  expect recorded_ticks(plan).size <= tally.offered + 2 * tally.sent()
}

// Each group's bulk class waits for its voice class, and sizes that differ make the rounds small.
test "the work for a packet doesn't grow with the queues or the parents that compete" {
  groups = 60
  var rows = "link,,{1000 * groups},{1000 * groups},", packets = "", rng = random.new(1)
  for i in 0..groups {
    rows.add(" g{i},link,1000,1000, voice{i},g{i},500,1000, bulk{i},g{i},0,1000,")
    for _ in 0..10 {
      packets.add("0,voice{i},{rng.between(1, 99)}\n0,bulk{i},{rng.between(1, 99)}\n")
    }
  }

  plan = plan_of(rows)
  tally = run(plan, traces_of(plan, [packets]))[0].tally
  expect Buckets.get.calls.size <= 20 * tally.sent()
}

// Every class has a packet on every port, and the link only sends a few in each tick. It may run
// out of tokens or of room, and the classes may have rates, parents, or priorities and weights.
test "the work for a tick doesn't grow with the queues that stay backlogged through it" (
  seed: u16,
) {
  var rng = random.new(seed)
  (groups, own_rate, is_ranked) = (rng.below(3), rng.below(2), rng.chance(0.5))
  var rows = "link,,100,{if rng.chance(0.5) { 100 } else { 1000 }},,,"
  for i in 0..groups {
    rows.add(" g{i},link,{rng.between(20, 50)},{rng.between(50, 100)},,,")
  }

  for i in 0..20 {
    parent = if groups == 0 { "link" } else { "g{i % groups}" }
    ranks = if is_ranked { "{rng.below(2)},{rng.between(1, 5)}" } else { "," }
    rows.add(" c{i},{parent},{own_rate},50,,{ranks}")
  }

  plan = ranked_plan_of(rows)
  ports =
    List.filled_by(24, _ => List.filled_by(20, i => "0,c{i},{rng.between(10, 50)}\n").join(""))
  tally = run(plan, traces_of(plan, ports), :in_turn)[0].tally
  per_tick = plan.classes.size + ports.size
  expect Buckets.get.calls.size <= 20 * (per_tick * recorded_ticks(plan).size + tally.sent())
}

// Whatever the number of siblings that tie, their parents take turns a packet at a time.
test "the work for a packet doesn't grow with the siblings that it's chosen from" {
  var rows = "link,,20000,20000,,, g0,link,0,20000,,,1 g1,link,0,20000,,,1", packets = ""
  for i in 0..600 {
    rows.add(" c{i},g{i % 2},0,20,,{i % 3},")
    packets.add(flow("c{i}", 10, 12))
  }

  plan = ranked_plan_of(rows)
  tally = run(plan, traces_of(plan, [packets]))[0].tally
  expect Buckets.get.calls.size <= 40 * tally.sent()
}
