// A slow model of a run with one queue, which shares no code with the shaper.
import ./flows { Burst, Bursts, ClassSeeds, generated_plan, generated_traces, lowest_ceiling }
import ./plan { Plan }
import ./shaper { run }
import ./trace { Packet }

// With one queue, there's only one right answer. This works it out a tick and a token at a time.
// Returns the bytes sent, each sent packet's delay, and the tokens that each class paid.
fn model_one_queue(plan: Plan, leaf: Size, packets: [Packet]) -> (Int, List<Int>, List<Int>) {
  classes = plan.classes
  full = List.filled_by(classes.size, id => classes[id].rate + lowest_ceiling(plan, id))
  ceiling = lowest_ceiling(plan, leaf)
  var tokens = copy full, paid = classes.map(_ => 0), queue = List<Packet>(), delays = List<Int>()
  var tick = 0, sent_bytes = 0
  while not queue.is_empty() or packets.any(packet => packet.tick >= tick) {
    for id, class in classes {
      promised = classes.filter(child => child.parent == id).sum(child => child.rate)
      for _ in 0..class.rate - promised {
        if plan.path(id).ids.first_where(above => tokens[above] < full[above]) is some(holder) {
          tokens[holder] += 1
        }
      }
    }

    for packet in packets {
      if packet.tick == tick and packet.size <= ceiling and queue.size < classes[leaf].queue_limit {
        queue.push(packet)
      }
    }

    var room: Int = ceiling
    while not queue.is_empty()
        and queue[0].size <= min(room, plan.path(leaf).ids.sum(id => tokens[id])) {
      packet = queue.remove(0)
      for _ in 0..packet.size {
        payer =
          plan.path(leaf).ids.first_where(id => tokens[id] > 0) else panic("they were counted")
        tokens[payer] -= 1
        paid[payer] += 1
      }

      room -= packet.size
      sent_bytes += packet.size
      delays.push(tick - packet.tick)
    }

    tick += 1
  }

  (sent_bytes, delays, paid)
}

test "one queue gets just what a slow model gives it" (seeds: ClassSeeds, bursts: Bursts) {
  plan = generated_plan(seeds)
  ports = generated_traces(plan, [bursts.map(burst => Burst { ..burst, leaf: bursts[0].leaf })])
  first = ports[0].packets.first() else return
  (sent_bytes, delays, paid) = model_one_queue(plan, first.class, ports[0].packets)
  results = run(plan, ports)
  path = plan.path(first.class).ids
  for i, id in path {
    tally = results[id].tally
    expect results[id].sent_bytes == sent_bytes and tally.sent() == delays.size
    expect tally.delays()?.max == delays.max()
    if tally.delays() is some(got) { expect got.mean == F64(delays.sum()) / F64(delays.size) }
    lenders = path[i + 1..].filter(lender => paid[lender] > 0)
    expect tally.borrowed == Map.of(lenders, lender => (lender, paid[lender]))
  }
}
