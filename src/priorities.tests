// Who gets what in a plan with priorities or weights.
import random
import ./flows { SmallPositive, bystanders, emptying, flow, ranked_plan_of, traces_of }
import ./ports { Mode }
import ./recording { recorded_ticks, sent_between }
import ./runs { run_ranked, throughput }
import ./shaper { ClassResult, run }

test "a better priority borrows first, and a worse one still gets its rate" {
  got = run_ranked("link,,100,100,,, backup,link,20,100,,7,1000 video,link,0,100,,0,", [
    flow("backup", 10, 110),
    flow("video", 10, 400),
  ])
  expect throughput(got["video"]) >= 75 and throughput(got["backup"]) <= 25
}

test "a class on four ports gets one share, which its queues split evenly" {
  plan = ranked_plan_of("link,,800,800,,, wide,link,0,800,,,1 narrow,link,0,800,,,")
  wide = List.filled_by(4, port => flow("wide", [5, 10, 20, 25][port], 400))
  _ = run(plan, traces_of(plan, wide + [flow("narrow", 10, 900)]))
  expect sent_between(plan, "narrow", 2, 12) == 4000
  by_size =
    recorded_ticks(plan)[5].sends.filter(send => send.class == 1).group_by(send => send.size)
  expect by_size.size == 4 and by_size.all((size, sends) => (size * sends.size - 100).abs() <= 25)
}

test "a packet that doesn't fit holds nobody back" {
  got = run_ranked(
    "link,,100,100,,, voice,link,60,60,,, video,link,0,100,,0, backup,link,0,40,,7,",
    [flow("voice", 60, 1, ticks: 20) + flow("video", 50, 1) + flow("backup", 40, 20)],
  )
  expect throughput(got["backup"]) == 40 and got["video"].tally.delays()?.max == 20
}

// The first three ticks use up the leaves' own tokens. Then video sends 60 while web sends 41,
// which leaves the link no room for another of video's, so backup has the rest to catch up.
test "a source chooses again as soon as packets from outside it leave no room for its choice" {
  plan = ranked_plan_of(
    "link,,130,130,,, office,link,0,130,,, video,office,0,130,,0, backup,office,0,130,,1, "
      + "guests,link,0,130,,, web,guests,0,130,,,"
  )
  busy = "3,video,30\n".repeat(3) + "3,backup,1\n3,web,1\n".repeat(80)
  _ = run(plan, traces_of(plan, ["0,video,130\n1,backup,130\n2,web,130\n" + busy]))
  expect ["video", "web", "backup"].map(name => sent_between(plan, name, 3, 4)) == [60, 41, 29]
}

fn ClassResult.borrowed(self) -> Int { @tally.borrowed.values().sum() }

test "over 1,000 ticks, a ceiling that means no limit leaves the better priority its packets" {
  got = run_ranked("link,,12500,12500,,, video,link,0,12500,10,0, backup,link,0,1000000000,10,7,", [
    flow("video", 1250, 10, ticks: 1000) + flow("backup", 1250, 10, ticks: 1000),
  ])
  expect got["video"].tally.sent() == 9990
}

// The figures are rounded, and ties go by lot, so each may be a packet off.
test "over 1,000 ticks, siblings with rates of their own borrow 8 to 1" {
  cases: List<(Text, Size, Int, Int)> = [
    (
      "link,,12000,15000,,, gold,link,4750,15000,10,,8 bronze,link,4750,15000,10,,1",
      8,
      2_234_000,
      280_000,
    ),
    (
      "link,,12500,12500,,, office,link,6000,8000,,, gold,office,2000,8000,10,,8 "
        + "bronze,office,2000,8000,10,,1",
      6,
      3_103_000,
      393_500,
    ),
  ]
  for (rows, count, gold, bronze) in cases {
    got = run_ranked(rows, [
      flow("gold", 1500, count, ticks: 1000) + flow("bronze", 1500, count, ticks: 1000),
    ])
    expect (got["gold"].borrowed() - gold).abs() <= 1500
    expect (got["bronze"].borrowed() - bronze).abs() <= 1500
  }
}

test "over 1,000 ticks, a better priority loses no large packet to its sibling's small ones" {
  got = run_ranked(
    "link,,12500,12500,,, office,link,1000,2000,,, video,office,0,2000,4,0, backup,office,0,2000,40,7,",
    [flow("video", 1500, 1, ticks: 1000) + flow("backup", 100, 30, ticks: 1000)],
  )
  expect got["video"].tally.sent() == 1000
}

// ## Waits that end within a tick

// The office's due can't cover video's packet. Once guest has sent 50 of its saved tokens, that
// packet doesn't fit under the link, so backup has the due before guest goes on.
test "a due that was waiting goes before a later step as soon as its wait ends" {
  plan = ranked_plan_of(
    "link,,100,100,,, office,link,30,100,,, video,office,0,100,,0, backup,office,0,100,,1, "
      + "guest,link,0,100,,,"
  )
  busy =
    flow("video", 60, 1, from: 2) + flow("backup", 10, 9, from: 2) + flow("guest", 10, 10, from: 2)
  _ = run(plan, traces_of(plan, [emptying(plan, ["video", "backup"]) + busy]))
  expect ["video", "guest", "backup"].map(name => sent_between(plan, name, 2, 3)) == [0, 70, 30]
}

// Video's packet is too large for the team's due, so the site's goes to mail. That leaves the link
// no room for video, which ends the team's wait while voice still has packets.
test "a due that was waiting takes nothing from a class that stays within its rate" {
  plan = ranked_plan_of(
    "link,,150,150,,, voice,link,50,50,,, site,link,100,150,,, team,site,50,150,,1, "
      + "video,team,0,150,,0, backup,team,0,150,,1, mail,site,0,150,,0,"
  )
  mail = flow("mail", 10, 1, from: 3)
  others =
    flow("voice", 10, 5, from: 3) + flow("video", 60, 1, from: 3) + flow("backup", 10, 5, from: 3)
  ports = [emptying(plan, ["video", "backup", "mail"]) + others] + List.filled(10, mail)
  _ = run(plan, traces_of(plan, ports))
  expect ["voice", "mail", "backup"].map(name => sent_between(plan, name, 3, 4)) == [50, 90, 10]
}

// ## Shares by weight

type SmallWeight = Int where 1 <= it <= 20

// The link's ceiling is never in the way, so a packet only ever has to wait for its tokens. The two
// classes may be the children of the link, or of a parent whose due they go on.
test "two siblings borrow in proportion to their weights, however long the run is" (
  weights: (SmallWeight, SmallWeight),
  size: SmallPositive,
  has_parent: Bool,
  is_on_two_ports: Bool,
  mode: Mode,
) {
  (above, parent) = if has_parent { ("office,link,30,40,,,", "office") } else { ("", "link") }
  siblings = "a,{parent},0,40,,,{weights.0} b,{parent},0,40,,,{weights.1}"
  plan = ranked_plan_of("link,,30,40,,, {siblings} {above}")
  (a, b) = (flow("a", size, 1300 / size), flow("b", size, 1300 / size))
  _ = run(plan, traces_of(plan, if is_on_two_ports { [a + b, a] } else { [a, b] }), mode)

  // Each has spent its own tokens by then.
  ticks = recorded_ticks(plan)[6..30]
  ids = ["a", "b"].map(name => plan.find(name) else panic("it's in the plan"))
  var lead = 0
  for tick in ticks {
    lead += tick.sent_by(ids[0]) * weights.1 - tick.sent_by(ids[1]) * weights.0
    expect lead.abs() <= size * (weights.0 + weights.1) + 2 * weights.0 * weights.1
  }
}

// a and b have packets of one size, and the link's ceiling, so either could go whenever the other
// could. Their first packets use up their own tokens, so they borrow every byte of the later ones.
// They may have children or a parent, and a may be on two ports.
test "two siblings that could go at the same moments borrow by weight, whatever the others send" (
  seed: u16,
  mode: Mode,
) {
  var rng = random.new(seed)
  rate = rng.between(20, 100)
  ceiling = rate + if rng.chance(0.5) { 0 } else { rng.below(50) }
  heaviest = [5, 100, 1000][rng.below(3)]
  weights = [rng.between(1, heaviest), rng.between(1, heaviest)]
  (size, count) = (rng.between(rate / 5, rate), 60)
  (parent, has_children) = (if rng.chance(0.5) { "link" } else { "office" }, rng.chance(0.3))
  var rows = "link,,{rate},{ceiling},,,", first = ""
  if parent == "office" { rows.add(" office,link,{rng.between(8, rate)},{ceiling},,,") }
  leaves = ["a", "b"].map(name => if has_children { "{name}_child" } else { "{name}" })
  first_count = if has_children { 2 } else { 1 }
  for i, name in ["a", "b"] {
    rows.add(" {name},{parent},0,{ceiling},,1,{weights[i]}")
    if has_children { rows.add(" {leaves[i]},{name},0,{ceiling},,,") }
    first.add(flow(leaves[i], ceiling, 1, ticks: first_count, from: 2 * i))
  }

  (other_rows, others) = bystanders(parent, ceiling, edit rng)
  plan = ranked_plan_of(rows + other_rows)
  half = flow(leaves[0], size, count / 2, from: 4)
  var ports: List<Text> = [first + half, flow(leaves[1], size, count, from: 4), others]
  ports[rng.below(3)].add(half)
  _ = run(plan, traces_of(plan, ports), mode)

  ids = leaves.map(name => plan.find(name) else panic("it's in the plan"))
  senders =
    recorded_ticks(plan).flat_map(tick => tick.sends).filter_map(send => ids.find(send.class))
  var borrowed = [0, 0]
  for i in senders[2 * first_count..] {
    // Before its packet, the sender was less than one gain ahead of its share.
    expect borrowed[i] * weights[1 - i] < (borrowed[1 - i] + weights[1 - i]) * weights[i]
    borrowed[i] += size
    if borrowed[i] == count * size { break }
  }

  expect borrowed.has(count * size)
}

// a and b have packets of one size, and no ceiling but their ancestors'. Each has any rate, and up
// to two parents between it and the link may lend to it. Others may send too.
test "two siblings that are always backlogged borrow by weight, whatever the rates and whoever lends" (
  seed: u16,
  mode: Mode,
) {
  var rng = random.new(seed)
  (size, count) = (rng.between(5, 30), 80)
  rates = [rng.below(2 * size), rng.below(2 * size)]
  weights = [rng.between(1, 9), rng.between(1, if rng.chance(0.8) { 9 } else { 1000 })]
  names = ["office", "site"][..rng.below(3)] + ["link"]
  var rows = "", rate = rates[0] + rates[1] + 8
  for i, name in names {
    rate += rng.below(size)
    ceiling = max(rate, size) + rng.below(3 * size)
    rows.add("{name},{names.get(i + 1) else ""},{rate},{ceiling},,, ")
  }

  rows.add(
    "a,{names[0]},{rates[0]},1000,,1,{weights[0]} b,{names[0]},{rates[1]},1000,,1,{weights[1]}"
  )
  (other_rows, others) = if rng.chance(0.5) {
    bystanders(names[0], size, edit rng)
  } else {
    ("", "")
  }

  plan = ranked_plan_of(rows + other_rows)
  var ports: List<Text> = [flow("a", size, count), others]
  ports[rng.below(2)].add(flow("b", size, count))
  _ = run(plan, traces_of(plan, ports), mode)

  ids = ["a", "b"].map(name => plan.find(name) else panic("it's in the plan"))
  var borrowed = [0, 0], sent = [0, 0]
  for send in recorded_ticks(plan).flat_map(tick => tick.sends) {
    i = ids.find(send.class) else continue

    // Before it borrowed, the sender was less than one gain ahead of its share.
    if send.borrowed > 0 {
      expect borrowed[i] * weights[1 - i] < (borrowed[1 - i] + weights[1 - i]) * weights[i]
    }

    borrowed[i] += send.borrowed
    sent[i] += 1
    if sent[i] == count { break }
  }

  expect sent.has(count)
}

// While voice sends, only small's packets fit beside it. The first two ticks use up the others' own
// tokens.
test "a class's head start has a bound that doesn't depend on how long it was held back" (
  seed: u16,
  mode: Mode,
) {
  var rng = random.new(seed)
  (held_weight, small_weight) = (rng.between(1, 50), rng.between(1, 50))
  (held_size, small_size) = (rng.between(41, 100), rng.between(5, 20))
  wait = rng.between(1, 100)
  plan = ranked_plan_of(
    "link,,100,100,,, voice,link,60,60,,, held,link,0,100,,,{held_weight} "
      + "small,link,0,100,30,,{small_weight}"
  )
  ports = traces_of(plan, [
    flow("voice", 60, 1, ticks: wait, from: 2),
    "0,held,100\n" + flow("held", held_size, 20, from: 2),
    "1,small,100\n" + flow("small", small_size, 20, ticks: wait + 10, from: 2),
  ])
  _ = run(plan, ports, mode)
  expect sent_between(plan, "held", 2, 2 + wait) == 0

  // Held's lead is at most the first mark, and small may be a packet in debt.
  first_mark = Int(100).ceil_div(max(held_weight, small_weight))
  bound = ((first_mark + 1) * small_weight + small_size) * held_weight
  var ahead = 0
  for send in recorded_ticks(plan)[2 + wait..12 + wait].flat_map(tick => tick.sends) {
    if send.class == plan.find("held") {
      expect ahead < bound
      ahead += send.size * small_weight
    } else {
      ahead -= send.size * held_weight
    }
  }
}

// One small packet leaves no room for a large one, and the small class starts most ticks with
// credit.
test "large packets get their share, though they only fit at the start of a tick" {
  plan = ranked_plan_of("link,,100,100,,, large,link,0,100,,,95 small,link,0,100,,,95")
  _ = run(plan, traces_of(plan, [flow("large", 100, 80), flow("small", 10, 800)]))
  expect (sent_between(plan, "large", 2, 102) - 5000).abs() <= 200
}
