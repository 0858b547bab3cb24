import ./flows { flow, ranked_plan_of, traces_of }
import ./pieces { no_mtu }
import ./tree { Buckets }

// Runs the first rounds of a step, in which each port has a queue of one class and the ports go in
// the given order. Returns the ports that sent a packet.
fn senders(
  rows: Str,
  classes: [Str],
  order: [Int],
  step: Step = :borrowing(0),
  rounds: Int = 1,
) -> List<Int> {
  plan = ranked_plan_of("link,,100,100,,, {rows}")
  var cells = tree.full_buckets(plan), rng = random.new(1), sent = List<Int>()
  var ports = Ports(plan, traces_of(plan, classes.map(class => flow(class, 10, 5))), no_mtu)
  with Buckets = edit cells {
    ports.admit_arrivals(plan, 0)
    backlogged = ports.fronts.backlogged_leaves()
    var contests = [Contest(plan, ports.fronts, step, backlogged, false, edit rng)]
    var credits = Credits(plan)
    for _ in 0..rounds {
      expect play_round(plan, edit contests, edit ports, edit credits, (playing, quota) => {
        for number in order {
          edit port = playing.first_where(each => each.number == number) else continue
          while port.send_next(quota, 0) { sent.push(number) }
        }
      })
    }
  }

  sent
}

test "where there's a choice, the first port to get there wins it, and the other sends nothing" {
  order = each([0, 1], [1, 0])
  siblings = "a,link,0,50,,,3 b,link,0,50,,,1"
  cousins = "x,link,0,50,,,3 a,x,0,50,,, y,link,0,50,,, b,y,0,50,,1,"
  nested = "x,link,0,50,,,3 a,x,0,50,,, b,x,0,50,,,"
  expect senders(each(siblings, cousins, nested), ["a", "b"], order) == [order[0]]
  expect senders(siblings, ["a", "a"], order) == [order[0]]
}

test "no port wins a race against a better priority" {
  expect senders("a,link,0,50,,1, b,link,0,50,,0,", ["a", "b"], each([0, 1], [1, 0])) == [1]
}

test "a chosen queue races with one from outside its source whenever they've sent the same" {
  order: List<Int> = each([0, 1], [1, 0])
  rows = "office,link,50,50,,,1 mail,office,0,50,,, web,link,50,50,,,"
  expect senders(rows, ["mail", "web"], order, :dues, rounds: 2) == order + order
}
