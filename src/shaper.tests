import ./plan as plans
import ./trace as traces

// `rows` are separated by spaces, and each is class,parent,rate,ceiling,queue.
fn plan_of(rows: Str) -> Plan {
  plans.parse("class,parent,rate,ceiling,queue\n{rows.replace(" ", "\n")}")
}

// Returns the rows of `count` packets in each of the first `ticks` ticks.
fn flow(class: Str, size: Int, count: Size, ticks: Size = 1) -> Text {
  List.filled_by(ticks, tick => "{tick},{class},{size}\n".repeat(count)).join("")
}

fn traces_of(plan: Plan, ports: [Text]) -> List<Trace> {
  ports.map(rows => traces.parse("tick,class,bytes\n{rows}", plan))
}

fn shape(rows: Str, ports: [Text]) -> Map<Text, ClassResult> {
  plan = plan_of(rows)
  results = run(plan, traces_of(plan, ports))
  Map.of_pairs(List.filled_by(results.size, id => (plan.classes[id].name, results[id])))
}

fn ClassResult.throughput(self) -> Int { @sent_bytes / (@tally.active_ticks() else 1) }

test "ports share one ceiling" {
  got = shape("link,,100,100, web,link,10,30,", List.filled(3, flow("web", 10, 4)))
  expect got["web"].sent_bytes == 120 and got["link"].sent_bytes == 120
  expect got["web"].peak == 30 and got["web"].tally.active_ticks() == 4

  // It starts with 40 tokens, and earns 10 in each of three more ticks.
  expect got["web"].tally.borrowed == Map.of_pairs([(0, 50)])
}

test "each port has its own queue, which drops from the tail" {
  got = shape("link,,10,10,2", [flow("link", 10, 5), flow("link", 10, 2) + flow("link", 11, 1)])
  tally = got["link"].tally
  expect tally.offered == 8 and tally.sent() == 4
  expect tally.dropped_when_full == 3 and tally.dropped_as_too_large == 1
  expect tally.delays()?.mean == 1.5 and tally.delays()?.max == 3
}

test "a class saves up for packets that are larger than its rate" {
  got = shape("link,,20,100, large,link,10,15, greedy,link,10,100,5", [
    flow("large", 15, 102),
    flow("greedy", 1, 5, ticks: 1) + flow("greedy", 10, 5, ticks: 200),
  ])
  expect got["large"].throughput() == 10
}

test "a class within its rate never waits for a borrower" {
  got = shape("link,,100,100, voice,link,70,70, bulk,link,0,30,20 spare,link,0,100,20", [
    flow("bulk", 10, 9, ticks: 50),
    flow("voice", 35, 2, ticks: 50),
    flow("spare", 5, 9, ticks: 50),
  ])
  expect got["voice"].tally.delays()?.max == 0 and got["voice"].sent_bytes == 3500
}

test "a parent's rate is guaranteed to its children together" {
  got = shape("link,,100,100, office,link,90,100, web,office,0,100, guest,link,0,100,", [
    flow("guest", 10, 300),
    flow("web", 10, 450),
  ])
  expect got["web"].throughput() >= 90
}

test "spare tokens are shared by bytes, whatever the packets' size and port" {
  got = shape("link,,120,120, a,link,0,120, b,link,0,120, c,link,0,120,", [
    flow("a", 20, 40) + flow("b", 2, 400),
    flow("c", 10, 80),
  ])
  for name in ["a", "b", "c"] { expect got[name].throughput() == 40 }
}

test "no port always wins when there's only room for one packet" {
  got = shape("link,,10,10, a,link,0,10,1 b,link,0,10,1", [
    flow("a", 10, 1, ticks: 200),
    flow("b", 10, 1, ticks: 200),
  ])
  expect got["a"].tally.sent() >= 75 and got["b"].tally.sent() >= 75
}

test "an idle stretch takes no time, and fills the buckets" {
  got = shape("link,,1,50,", ["0,link,50\n1000000000000000000,link,50\n"])
  expect got["link"].sent_bytes == 100 and got["link"].tally.delays()?.max == 0
}
