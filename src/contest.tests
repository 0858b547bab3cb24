import ./flows { flow, ranked_plan_of, traces_of }
import ./pieces { no_mtu }
import ./tree { Buckets }

// Runs the first rounds of a step, in which each port has a queue of one class and the ports go in
// the given order. Returns the ports that sent a packet.
fn senders(
  rows: Str,
  classes: [Str],
  order: [Int],
  step: Step = :borrowing(0),
  rounds: Int = 1,
) -> List<Int> {
  plan = ranked_plan_of("link,,100,100,,, {rows}")
  var cells = tree.full_buckets(plan), ports = List<Egress>(), rng = random.new(1)
  for trace in traces_of(plan, classes.map(class => flow(class, 10, 5))) {
    ports.push(Egress(trace, ports.size, no_mtu))
  }

  with Buckets = edit cells {
    var fronts = Fronts(plan)
    for edit port in ports { port.admit_arrivals(plan, 0, edit fronts) }
    var contest = Contest(plan, fronts, step, fronts.backlogged_leaves(), false, edit rng)
    var credits = Credits(plan), sent = List<Int>()
    for _ in 0..rounds {
      round = contest.next_round(plan, credits, fronts, ports) else panic("they can send")
      var departures = List<Departure>()
      for turn in round.turns { ports[turn.contender.port].add_turn(turn) }
      for port in order {
        while ports[port].send_next(round.quota, 0) { sent.push(port) }
        for contender in ports[port].end_round() { contest.enter(contender) }
        departures.append(ports[port].take_departures())
      }

      for port, class in classes {
        id = plan.find(class) else panic("it's in the plan")
        fronts.set(id, port, ports[port].first_size(id))
      }

      contest.end_round(plan, edit credits, fronts, round, departures)
      contest.notice(plan, credits, round.possible_senders(departures))
    }

    sent
  }
}

test "where there's a choice, the first port to get there wins it, and the other sends nothing" {
  order = each([0, 1], [1, 0])
  siblings = "a,link,0,50,,,3 b,link,0,50,,,1"
  cousins = "x,link,0,50,,,3 a,x,0,50,,, y,link,0,50,,, b,y,0,50,,1,"
  nested = "x,link,0,50,,,3 a,x,0,50,,, b,x,0,50,,,"
  expect senders(each(siblings, cousins, nested), ["a", "b"], order) == [order[0]]
  expect senders(siblings, ["a", "a"], order) == [order[0]]
}

test "no port wins a race against a better priority" {
  expect senders("a,link,0,50,,1, b,link,0,50,,0,", ["a", "b"], each([0, 1], [1, 0])) == [1]
}

test "a chosen queue races with one from outside its source whenever they've sent the same" {
  order: List<Int> = each([0, 1], [1, 0])
  rows = "office,link,50,50,,,1 mail,office,0,50,,, web,link,50,50,,,"
  expect senders(rows, ["mail", "web"], order, :dues, rounds: 2) == order + order
}
