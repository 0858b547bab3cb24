// Makes plans and traces for the tests.
import random
import ./bucket { PacketSize }
import ./plan { Plan }
import ./trace { Trace }

// Returns the rows of `count` packets in each of `ticks` ticks, the first of which is `from`.
pub fn flow(class: Str, size: Int, count: Size, ticks: Size = 1, from: Size = 0) -> Text {
  List.filled_by(ticks, i => "{from + i},{class},{size}\n".repeat(count)).join("")
}

// `rows` are separated by spaces, and each is class,parent,rate,ceiling,queue.
pub fn plan_of(rows: Str) -> Plan {
  plan.parse("class,parent,rate,ceiling,queue\n{rows.replace(" ", "\n")}")
}

// Here each row is class,parent,rate,ceiling,queue,priority,weight.
pub fn ranked_plan_of(rows: Str) -> Plan {
  plan.parse("class,parent,rate,ceiling,queue,priority,weight\n{rows.replace(" ", "\n")}")
}

// `rows` are separated by spaces, and each is tick,class,bytes and how many such packets there are.
pub fn repeated_packets(rows: Str) -> Text {
  var packets = ""
  for row in rows.words() {
    (packet, count) = row.cut_last(',')
    packets.add("{packet}\n".repeat(count?.to_int() else panic("a row ends with a count")))
  }

  packets
}

pub fn traces_of(plan: Plan, ports: [Text]) -> List<Trace> {
  ports.map(rows => trace.parse("tick,class,bytes\n{rows}", plan))
}

// Cuts a packet into pieces of the MTU and a last one with what's left, without the program's code.
pub fn piece_sizes(size: Int, mtu: Int) -> List<Int> {
  var sizes = List.filled(size / mtu, mtu)
  if size % mtu > 0 { sizes.push(size % mtu) }
  sizes
}

// Counts a class's ceiling as no higher than any ancestor's, without the program's own figure.
pub fn lowest_ceiling(plan: Plan, class: Size) -> Int {
  plan.path(class).ids.map(id => plan.classes[id].ceiling).min() else panic("a path isn't empty")
}

// Uses up the tokens that the named classes start with, one in each tick from the first.
pub fn emptying(plan: Plan, names: [Str]) -> Text {
  rows = List.filled_by(names.size, i => {
    class = plan.find(names[i]) else panic("it's in the plan")
    flow(names[i], lowest_ceiling(plan, class), 1, from: i)
  })

  rows.join("")
}

// ## Generated plans and traces

pub type Small = Int where 0 <= it <= 9
pub type SmallPositive = Int where 1 <= it <= 12

// A class's rate is its children's plus `extra_rate`, so every generated plan is valid.
pub data ClassSeed {
  parent: Small,
  extra_rate: Small,
  headroom: SmallPositive,
  queue: SmallPositive,
}

pub data Burst { tick: Small, leaf: Small, size: SmallPositive, count: SmallPositive }
pub type ClassSeeds = List<ClassSeed> where 1 <= it.size <= 6
pub type Bursts = List<Burst> where it.size <= 4

pub fn generated_plan(seeds: ClassSeeds) -> Plan {
  var rates = seeds.map(seed => Int(seed.extra_rate)), has_children = seeds.map(_ => false)
  var rows = List<Text>()
  rates[0] += 1
  for i, seed in reverse seeds {
    parent = if i == 0 { "" } else { "c{seed.parent % i}" }
    queue = if has_children[i] { "" } else { "{seed.queue}" }
    rows.push("c{i},{parent},{rates[i]},{rates[i] + seed.headroom - 1},{queue}")
    if i > 0 {
      rates[seed.parent % i] += rates[i]
      has_children[seed.parent % i] = true
    }
  }

  plan_of(rows.join(" "))
}

pub fn generated_traces(plan: Plan, ports: [Bursts]) -> List<Trace> {
  leaves = plan.classes.filter(class => class.is_leaf)
  traces_of(
    plan,
    ports.map(
      bursts => bursts
        .map(burst => {
          "{burst.tick},{leaves[burst.leaf % leaves.size].name},{burst.size}\n".repeat(burst.count)
        })
        .join("")
    ),
  )
}

// ## Crowded runs

// Stet's generated values lean toward small plans, in which few queues compete. This draws a deeper
// tree, with ceilings that range from less than a packet to dozens of them. A `scale` above 1,
// here and for the traces, makes ceilings and packets larger but not rates, so delays are longer.
fn crowded_plan(edit rng: random.Rng, scale: Int) -> Plan {
  size = rng.between(4, 9)
  parents = List.filled_by(size, i => rng.between(max(i - 4, 0), max(i - 1, 0)))
  var rates = List.filled_by(size, _ => if rng.chance(0.4) { 0 } else { rng.between(1, 20) })
  var rows = List<Text>()
  rates[0] += 1
  for i in reverse 0..size {
    parent = if i == 0 { "" } else { "c{parents[i]}" }
    headroom = rng.below(scale * if rng.chance(0.4) { 10 } else { 120 })
    queue = if parents.has(i) { "" } else { "{rng.between(1, 20)}" }
    rows.push("c{i},{parent},{rates[i]},{rates[i] + headroom},{queue}")
    if i > 0 { rates[parents[i]] += rates[i] }
  }

  plan_of(rows.join(" "))
}

// Draws a link that has no room above its rate, so the dues that are owed often don't fit under it.
// Each group has a class with a rate of its own, and one that relies on the group's.
fn full_link_plan(edit rng: random.Rng) -> Plan {
  var rows = "", link_rate = 0
  for i in 0..rng.between(2, 3) {
    own_rate = rng.between(1, 10)
    rate = own_rate + rng.below(8)
    rows.add(" g{i},link,{rate},60, own{i},g{i},{own_rate},60,20 shared{i},g{i},0,60,20")
    link_rate += rate
  }

  plan_of("link,,{link_rate},{link_rate},{rows}")
}

// Draws a priority and a weight for each class but the root. Many siblings get the same priority.
fn with_ranks(plan: Plan, edit rng: random.Rng) -> Plan {
  priorities = rng.between(1, 3)
  rows = plan.classes.map(class => {
    queue = if class.is_leaf { "{class.queue_limit}" } else { "" }
    settings = "{class.rate},{class.ceiling},{queue}"
    parent = class.parent else return "{class.name},,{settings},,"
    weight = rng.between(1, if rng.chance(0.7) { 4 } else { 50 })
    "{class.name},{plan.classes[parent].name},{settings},{3 * rng.below(priorities)},{weight}"
  })

  ranked_plan_of(rows.join(" "))
}

// Raises some of the ceilings that are already as high as an ancestor's, by a little or to a number
// that stands for no limit.
pub fn with_raised_ceilings(plan: Plan, edit rng: random.Rng) -> Plan {
  rows = List.filled_by(plan.classes.size, id => {
    class = plan.classes[id]
    is_covered = plan.path(id).ids[1..].any(above => plan.classes[above].ceiling <= class.ceiling)
    ceiling = class.ceiling + if is_covered { [0, 1, 20, 1_000_000_000][rng.below(4)] } else { 0 }
    queue = if class.is_leaf { "{class.queue_limit}" } else { "" }
    parent = class.parent else return "{class.name},,{class.rate},{ceiling},{queue},,"
    ranks = if plan.is_ranked { "{class.priority},{class.weight}" } else { "," }
    "{class.name},{plan.classes[parent].name},{class.rate},{ceiling},{queue},{ranks}"
  })

  ranked_plan_of(rows.join(" "))
}

// Draws two sites, each with two teams of two classes, below a link that has no room above its
// rate. So several sources compete, and queues move from a team's due to its site's.
fn nested_plan(edit rng: random.Rng) -> Plan {
  var rows = "", link_rate = rng.between(1, 5)
  for site in ["s", "t"] {
    var site_rate = rng.below(12)
    for team in ["{site}0", "{site}1"] {
      own_rate = rng.below(5)
      rate = own_rate + rng.below(10)
      rows.add(" {team},{site},{rate},40, {team}a,{team},{own_rate},20,20 {team}b,{team},0,20,20")
      site_rate += rate
    }

    rows.add(" {site},link,{site_rate},60,")
    link_rate += site_rate
  }

  plan_of("link,,{link_rate},{link_rate},{rows}")
}

// Draws the traces of three ports, which have no size of packet in common. They have two busy
// spells, and the second may begin before the queues have drained, or after an idle stretch.
fn crowded_traces(plan: Plan, edit rng: random.Rng, scale: Int) -> List<Trace> {
  leaves = plan.classes.filter(class => class.is_leaf)
  size_count = scale * rng.between(1, 6)
  second_spell = scale * rng.between(4, 20)
  var ports = List<Text>.filled(3, "")
  for _ in 0..rng.between(4, 24) {
    port = rng.below(3)
    tick = rng.below(4) + if rng.chance(0.3) { second_spell } else { 0 }
    leaf = leaves[rng.below(leaves.size)]
    size = 3 * rng.below(size_count) + port + 1
    ports[port].add("{tick},{leaf.name},{size}\n".repeat(rng.between(1, 16)))
  }

  traces_of(plan, ports)
}

pub table PlanKind | scale: Int {
  crowded          | 1
  slow             | 10
  full_link        | 1
  nested           | 1
}

// Draws a plan of this kind, and crowded traces for it. Each scale is the kind's own by default.
pub fn crowded_run(
  kind: PlanKind,
  edit rng: random.Rng,
  is_ranked: Bool,
  plan_scale: Int? = none,
  trace_scale: Int? = none,
) -> (Plan, List<Trace>) {
  unranked = match kind {
    :crowded | :slow => crowded_plan(edit rng, plan_scale else kind.scale)
    :full_link => full_link_plan(edit rng)
    :nested => nested_plan(edit rng)
  }

  plan = if is_ranked { with_ranks(unranked, edit rng) } else { unranked }
  (plan, crowded_traces(plan, edit rng, trace_scale else kind.scale))
}

// Draws an MTU too. Most of the packets are cut, and some of the ceilings are below it.
pub fn cut_run(kind: PlanKind, is_ranked: Bool, seed: u16) -> (Plan, List<Trace>, PacketSize) {
  var rng = random.new(seed)
  (plan, ports) = crowded_run(kind, edit rng, is_ranked, trace_scale: 2)
  (plan, ports, rng.between(1, 14))
}

// Moves all of each class's packets to one of three ports.
pub fn one_port_each(plan: Plan, traces: [Trace]) -> List<Trace> {
  var ports = List<Text>.filled(3, "")
  for packet in traces.flat_map(trace => trace.packets) {
    ports[packet.class % 3].add("{packet.tick},{plan.classes[packet.class].name},{packet.size}\n")
  }

  traces_of(plan, ports)
}

// Draws classes with one large packet beside siblings with many small ones, on a link that has room
// for few large ones. So sources often wait, and other packets often end their waits. There are two
// spells, so that some classes have no saved tokens left. No two ports have a size in common.
pub fn waiting_run(edit rng: random.Rng) -> (Plan, List<Trace>) {
  var rows = "", ports = List<Text>.filled(3, ""), site_rate = rng.below(8)
  var leaves: List<(Text, Bool)> = [("voice", false), ("mail", false)]
  for team in ["a", "b"] {
    rate = rng.between(2, 12)
    rows.add(" {team},site,{rate},{rng.between(18, 40)},,, {team}0,{team},{rng.below(2)},20,4,,")
    rows.add(" {team}1,{team},{rng.below(2)},12,9,,")
    leaves.append([("{team}0", true), ("{team}1", false)])
    site_rate += rate
  }

  voice_rate = rng.between(3, 12)
  rows.add(" site,link,{site_rate},60,,, mail,site,0,12,9,, voice,link,{voice_rate},20,9,,")
  for (name, is_large) in leaves {
    for spell in [0, rng.between(4, 8)] {
      for port in 0..3 {
        if rng.chance(0.5) { continue }
        (size, count) = if is_large { (port + 13, 1) } else { (port + 1, rng.between(1, 4)) }
        ports[port].add(flow(name, size, count, ticks: rng.between(1, 2), from: spell))
      }
    }
  }

  rate = site_rate + voice_rate + rng.below(4)
  plan =
    with_ranks(ranked_plan_of("link,,{rate},{max(rate, 15) + rng.below(6)},,,{rows}"), edit rng)
  (plan, traces_of(plan, ports))
}

// ## Lopsided runs

// Draws heavy classes with large packets beside light ones with small packets, which use what the
// large ones can't. So the heavy classes gain much more credit than they can spend. Some classes
// are below an office, some come late or stop early, and no two ports have a size in common.
pub fn lopsided_run(edit rng: random.Rng) -> (Plan, List<Trace>) {
  rate = rng.between(20, 40)
  var rows = "link,,{rate},{rate},,, office,link,{rng.between(6, 14)},{rate - 2},,,9"
  var ports = List<Text>.filled(3, "")
  large = rng.between(3, 5)
  for i in 0..rng.between(3, 6) {
    is_heavy = i < 2 or (i > 2 and rng.chance(0.5))
    parent = if rng.chance(0.2) or i == 5 { "office" } else { "link" }
    own_rate = if rng.chance(0.3) { 1 } else { 0 }
    ceiling = rng.between(if is_heavy { 18 } else { 3 }, 50)
    priority = if rng.chance(0.1) { 1 } else { 0 }
    weight = rng.between(1, if is_heavy { 100 } else { 2 })
    rows.add(" c{i},{parent},{own_rate},{ceiling},3,{priority},{weight}")
    port = rng.below(3)
    size = port + 1 + if is_heavy { 3 * large } else { 0 }
    ports[port].add(flow("c{i}", size, 2, ticks: rng.between(4, 16), from: rng.below(6)))
  }

  plan = ranked_plan_of(rows)
  (plan, traces_of(plan, ports))
}

// ## Parts of plans

// Where the rate is that a class named slow relies on.
pub type Guarantee = own | own_below_parent | parent | idle_sibling | grandparent

pub fn Guarantee.rows(self, rate: Int) -> Text {
  office = "office,link,{rate},30,"
  match self {
    :own => "slow,link,{rate},30,"
    :own_below_parent => "{office} slow,office,{rate},30,"
    :parent => "{office} slow,office,0,30,"
    :idle_sibling => "{office} idle,office,{rate},30, slow,office,0,30,"
    :grandparent => "{office} team,office,0,30, slow,team,0,30,"
  }
}

// Draws up to four more classes, with any priority, weight and traffic. Returns their rows and
// their packets. Each has a rate of at most 2, and most have priority 1.
pub fn bystanders(parent: Str, ceiling: Int, edit rng: random.Rng) -> (Text, Text) {
  var rows = "", packets = ""
  for i in 0..rng.between(1, 4) {
    priority = if rng.chance(0.7) { 1 } else { rng.below(3) }
    weight = rng.between(1, if rng.chance(0.7) { 3 } else { 1000 })
    rows.add(" c{i},{parent},{rng.below(3)},{rng.between(4, ceiling)},5,{priority},{weight}")
    size = rng.between(1, if rng.chance(0.7) { 8 } else { ceiling })
    packets.add(flow("c{i}", size, rng.between(1, 4), rng.between(1, 50), from: rng.between(4, 9)))
  }

  (rows, packets)
}
