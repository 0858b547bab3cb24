// Makes plans and traces for the tests.
import ./plan { Plan }
import ./trace { Trace }

// Returns the rows of `count` packets in each of the first `ticks` ticks.
pub fn flow(class: Str, size: Int, count: Size, ticks: Size = 1) -> Text {
  List.filled_by(ticks, tick => "{tick},{class},{size}\n".repeat(count)).join("")
}

// `rows` are separated by spaces, and each is class,parent,rate,ceiling,queue.
pub fn plan_of(rows: Str) -> Plan {
  plan.parse("class,parent,rate,ceiling,queue\n{rows.replace(" ", "\n")}")
}

pub fn traces_of(plan: Plan, ports: [Text]) -> List<Trace> {
  ports.map(rows => trace.parse("tick,class,bytes\n{rows}", plan))
}

// ## Generated plans and traces

pub type Small = Int where 0 <= it <= 9
pub type SmallPositive = Int where 1 <= it <= 12

// A class's rate is its children's plus `extra_rate`, so every generated plan is valid.
pub data ClassSeed {
  parent: Small,
  extra_rate: Small,
  headroom: SmallPositive,
  queue: SmallPositive,
}

pub data Burst { tick: Small, leaf: Small, size: SmallPositive, count: SmallPositive }
pub type ClassSeeds = List<ClassSeed> where 1 <= it.size <= 6
pub type Bursts = List<Burst> where it.size <= 4

pub fn generated_plan(seeds: ClassSeeds) -> Plan {
  var rates = seeds.map(seed => Int(seed.extra_rate)), has_children = seeds.map(_ => false)
  var rows = List<Text>()
  rates[0] += 1
  for i, seed in reverse seeds {
    parent = if i == 0 { "" } else { "c{seed.parent % i}" }
    queue = if has_children[i] { "" } else { "{seed.queue}" }
    rows.push("c{i},{parent},{rates[i]},{rates[i] + seed.headroom - 1},{queue}")
    if i > 0 {
      rates[seed.parent % i] += rates[i]
      has_children[seed.parent % i] = true
    }
  }

  plan_of(rows.join(" "))
}

pub fn generated_traces(plan: Plan, ports: [Bursts]) -> List<Trace> {
  leaves = plan.classes.filter(class => class.is_leaf)
  traces_of(
    plan,
    ports.map(
      bursts => bursts
        .map(burst => {
          "{burst.tick},{leaves[burst.leaf % leaves.size].name},{burst.size}\n".repeat(burst.count)
        })
        .join("")
    ),
  )
}
