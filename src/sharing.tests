// Who gets what in a plan without priorities or weights.
import ./flows {
  Bursts, ClassSeeds, Guarantee, SmallPositive, flow, generated_plan, plan_of, traces_of,
}
import ./ports { Mode }
import ./recording { recorded_ticks }
import ./runs { run_plain, throughput }
import ./shaper { run }

// ## Ports and queues

test "ports share one ceiling" {
  got = run_plain("link,,100,100, web,link,10,30,", List.filled(3, flow("web", 10, 4)))
  expect got["web"].sent_bytes == 120 and got["link"].sent_bytes == 120
  expect got["web"].peak == 30 and got["web"].tally.active_ticks() == 4

  // It starts with 40 tokens, and earns 10 in each of three more ticks.
  expect got["web"].tally.borrowed == Map.of_pairs([(0, 50)])
}

test "each port has its own queue, which drops from the tail" {
  got = run_plain("link,,10,10,2", [flow("link", 10, 5), flow("link", 10, 2) + flow("link", 11, 1)])
  tally = got["link"].tally
  expect tally.offered == 8 and tally.sent() == 4
  expect tally.dropped_when_full == 3 and tally.dropped_as_too_large == 1
  expect tally.delays()?.mean == 1.5 and tally.delays()?.max == 3
}

// ## Guarantees

test "a class saves up for packets that are larger than its rate" {
  got = run_plain("link,,20,100, large,link,10,15, greedy,link,10,100,5", [
    flow("large", 15, 102),
    flow("greedy", 10, 5, ticks: 200),
  ])
  expect throughput(got["large"]) == 10
}

test "a class below its rate loses nothing on a busy link, though its packets are above the rate" {
  got = run_plain("link,,12500,12500, video,link,1000,3000,50 web,link,11500,12500,200", [
    flow("web", 500, 30, ticks: 1000),
    List.filled_by(500, i => "{2 * i},video,1500\n").join(""),
  ])
  expect got["video"].tally.sent() == 500 and got["video"].tally.delays()?.max == 1
}

test "a class gets its rate on a busy link, though its packets don't divide the rate" {
  got = run_plain("link,,12500,12500, video,link,2900,6000, web,link,9600,12500,", [
    flow("web", 400, 30, ticks: 300),
    flow("video", 1500, 290),
  ])
  expect throughput(got["video"]) >= 2900
}

test "a packet that's beyond its class's due costs the other classes none of theirs" {
  got = run_plain("link,,125,125, video,link,10,15, web,link,115,125, bulk,link,0,125,", [
    flow("web", 5, 25, ticks: 100) + flow("bulk", 120, 1) + flow("video", 15, 60),
  ])
  expect throughput(got["video"]) == 10
}

test "a class within its rate is never delayed by a borrower" {
  got = run_plain("link,,100,100, voice,link,70,70, bulk,link,0,30,20 spare,link,0,100,20", [
    flow("bulk", 10, 9, ticks: 50),
    flow("voice", 35, 2, ticks: 50),
    flow("spare", 5, 9, ticks: 50),
  ])
  expect got["voice"].tally.delays()?.max == 0 and got["voice"].sent_bytes == 3500
}

test "a parent's rate is guaranteed to its children together" {
  got = run_plain("link,,100,100, office,link,90,100, web,office,0,100, guest,link,0,100,", [
    flow("guest", 10, 300),
    flow("web", 10, 450),
  ])
  expect throughput(got["web"]) >= 90
}

test "a parent gets its rate on a busy link, though its child's packets are above that rate" {
  classes =
    "link,,12500,12500, office,link,1000,3000, mail,office,0,3000,4 " + "web,link,11500,12500,200"
  got = run_plain(classes, [flow("mail", 1500, 1, ticks: 1000), flow("web", 100, 140, ticks: 1000)])
  expect throughput(got["office"]) >= 1000 and throughput(got["web"]) >= 11_490
}

test "a class that stays within its rate is only delayed when some class is owed something" (
  seeds: ClassSeeds,
  a: Bursts,
  b: Bursts,
) {
  plan = generated_plan(seeds)
  leaves = plan.classes.filter(class => class.is_leaf)
  polite = leaves[0]
  if polite.rate < 2 or leaves.size < 2 { return }
  ports = [(a, 1), (b, polite.rate - 1)].map(((bursts, polite_size)) => {
    var rows = flow(polite.name, polite_size, 1, ticks: 12)
    for burst in bursts {
      other = leaves[1 + burst.leaf % (leaves.size - 1)]
      rows.add("{burst.tick},{other.name},{burst.size}\n".repeat(burst.count))
    }

    rows
  })

  results = simulate(only: [], () => run(plan, traces_of(plan, ports)))
  id = plan.find(polite.name) else panic("it's in the plan")
  if recorded_ticks(plan)[..12].first_where(tick => tick.sent_by(id) != polite.rate) is some(tick) {
    expect tick.is_anyone_owed
    return
  }

  got = results[id]
  expect got.sent_bytes == 12 * polite.rate and got.tally.delays()?.max == 0
}

type UpToLink = Int where 1 <= it <= 100

// The rival could fill the link's ceiling by itself in every tick. The link is wide enough that
// whole packets are no excuse.
test "a backlogged class or parent is never a packet behind its rate, whatever the packets' sizes" (
  rate: SmallPositive,
  size: SmallPositive,
  rival_size: SmallPositive,
  bulk_size: UpToLink?,
  guarantee: Guarantee,
  shares_port: Bool,
  mode: Mode,
) {
  slow = flow("slow", size, (20 * rate).ceil_div(size))
  rival = flow("rival", rival_size, Int(100).ceil_div(rival_size), ticks: 20)
  others = rival + (bulk_size.map(bytes => flow("bulk", bytes, 20)) else "")
  rows = guarantee.rows(rate)
  plan = plan_of("link,,100,100, {rows} rival,link,{100 - rate},100, bulk,link,0,100,")
  ports = traces_of(plan, if shares_port { [slow + others] } else { [slow, others] })
  _ = run(plan, ports, mode)
  ticks = recorded_ticks(plan)
  var sent = 0
  for tick in 0..20 {
    sent += ticks[tick].sent_by(plan.find("slow") else panic("it's in the plan"))
    expect sent > rate * (tick + 1) - size
  }
}

// ## Equal shares

test "spare tokens are shared by bytes, whatever the packets' size and port" {
  got = run_plain("link,,120,120, a,link,0,120, b,link,0,120, c,link,0,120,", [
    flow("a", 20, 40) + flow("b", 2, 400),
    flow("c", 10, 80),
  ])
  for name in ["a", "b", "c"] { expect throughput(got[name]) == 40 }
}

// The first of stuck's packets uses up its own tokens, and the link never has enough for the other.
test "a packet that nobody can pay for doesn't change how the others share" {
  got = run_plain("link,,120,300, a,link,0,150, b,link,0,150, c,link,0,150, stuck,link,0,300,", [
    flow("a", 10, 1000),
    flow("b", 10, 1000) + flow("c", 10, 1000),
    "20,stuck,300\n".repeat(2),
  ])
  for name in ["a", "b", "c"] { expect throughput(got[name]) == 40 }
}

test "no port always wins when there's only room for one packet" {
  got = run_plain("link,,10,10, a,link,0,10,1 b,link,0,10,1", [
    flow("a", 10, 1, ticks: 200),
    flow("b", 10, 1, ticks: 200),
  ])
  expect got["a"].tally.sent() >= 75 and got["b"].tally.sent() >= 75
}

// Runs 600 ticks of a link that has 20 bytes spare in each. Each class has a packet of the given
// size queued on the given port all the while. Returns the bytes that each borrowed for them.
fn bytes_won(queues: [(Size, Int)]) -> List<Int> {
  var rows = "link,,20,20,", ports = List<Text>.filled(2, "")
  for i, (port, size) in queues {
    rows.add(" c{i},link,0,20,")
    ports[port].add(flow("c{i}", 20, 1, from: i) + flow("c{i}", size, 400, from: queues.size))
  }

  plan = plan_of(rows)
  _ = run(plan, traces_of(plan, ports), :in_turn)
  ticks = recorded_ticks(plan)[queues.size..queues.size + 600]
  List.filled_by(queues.size, i => ticks.sum(tick => tick.sent_by(i + 1)))
}

test "among more queues than one draw takes, the lots go by port and then favour no queue" {
  won = bytes_won([(0, 20)] + List.filled(10, (1, 20)))
  expect 5000 <= won[0] <= 7000 and won[1..].all(bytes => 300 <= bytes <= 900)
}

test "a queue that wins the lot gets as many bytes as the largest packet, drawn or not" {
  won = bytes_won([(0, 20)] + List.filled(14, (0, 4)))
  expect won.all(bytes => 500 <= bytes <= 1100)
}

test "large packets get as much when the ports take turns as when they race" {
  plan = plan_of("link,,200,200, large,link,0,200, small,link,0,200,")
  ports = traces_of(plan, [flow("large", 150, 100), flow("small", 10, 900)])
  expect throughput(run(plan, ports, :in_turn)[1]) == throughput(run(plan, ports)[1])
}
