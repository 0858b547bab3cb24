// Decides which queues take part in each round of a phase, so that they get equal bytes.
import random
import sorted { SortedMap }
import ./credit { Credits }
import ./draw { Drawn, Opening, SentBytes }
import ./egress { Contender, Departure, Egress, Phase, Turn }
import ./fronts { Fronts }
import ./holds { Held, Holds }
import ./plan { ClassId, Plan }
import ./sources { Sources }

// It holds the contenders of all the ports, between their turns.
pub type Contest {
  phase: Phase,
  first_openings: List<Opening>,  // This is empty after the first round.
  undrawn: List<ClassId> = [],  // The classes that may still have a queue that has sent nothing.
  draw_size: Size = 4,  // For each port. It doubles as needed, so that a busy phase has few draws.
  by_sent_bytes: SortedMap<Int, List<Contender>> = SortedMap(),
  sent: SentBytes,
  holds: Holds,
  sources: Sources?,  // Only a plan with priorities or weights has these.
  rng: random.Rng,
}

// Each queue that has a turn may send until its total for the phase would go above `quota`.
pub data Round { turns: List<Turn>, quota: Int }

// `waiting` includes each class that has a packet.
pub fn Contest.new(
  plan: Plan,
  fronts: Fronts,
  phase: Phase,
  waiting: [ClassId],
  edit rng: random.Rng,
) -> Contest {
  sent = SentBytes()
  first_openings = draw.find_openings(plan, fronts, phase, waiting, sent)
  holds = Holds(plan, first_openings)
  sources = if plan.is_ranked { Sources(plan, phase, first_openings, rng.next()) } else { none }
  Contest { phase, first_openings, sent, holds, sources, rng: random.new(rng.next()) }
}

// Returns none if no queue can send any more in this phase. A queue that can't send is out for
// good, as tokens only come with a tick.
//
// A round is for the queues that have sent the least, and lets them get ahead by the largest of
// their packets. With mixed sizes there are many small rounds, so one mustn't visit every queue.
pub fn Contest.next_round(
  edit self,
  plan: Plan,
  credits: Credits,
  fronts: Fronts,
  ports: [Egress],
) -> Round? {
  var openings = replace(edit @first_openings, [])
  openings.append(draw.find_openings(plan, fronts, @phase, replace(edit @undrawn, []), @sent))
  openings.retain(opening => {
    @may_go(plan, fronts, opening.source(), opening.due(), :undrawn(opening.class))
  })

  drawn = @draw_from(openings, fronts, ports.size)
  var turns = drawn.turns
  loop {
    if edit @sources is some(sources) {
      sources.choose(plan, credits, fronts, @sent, edit @holds)

      // A nominee joins the queues that have sent the same, or goes first if it has sent less.
      below_next = @by_sent_bytes.first().map(next => next.key - 1)
      limit = turns.first()?.contender.sent_bytes else below_next
      turns.append(sources.start_round(plan, limit))
    }

    if turns.map(turn => turn.contender.sent_bytes + turn.first_size).max() is some(quota) {
      return Round { turns, quota: max(quota, drawn.largest) }
    }

    least = try @by_sent_bytes.pop_first()
    turns = least.value.filter_map(queue => ports[queue.port].turn_for(queue, @phase))
    turns.retain(turn => @may_go(plan, fronts, turn.source(), turn.due(), :queue(turn.contender)))
  }
}

// Returns false if it's for a source to decide when the queues send, or they have to wait for a
// deeper due.
fn Contest.may_go(
  edit self,
  plan: Plan,
  fronts: Fronts,
  source: ClassId?,
  due: ClassId?,
  queues: Held,
) -> Bool {
  if plan.is_ranked { source is none } else { not @holds.hold(plan, fronts, due, queues) }
}

fn Contest.draw_from(edit self, openings: [Opening], fronts: Fronts, port_count: Size) -> Drawn {
  if openings.is_empty() { return Drawn { turns: [], largest: 0 } }
  @undrawn = openings.map(opening => opening.class)
  drawn = draw.draw(openings, fronts, @sent, port_count, @draw_size, edit @rng)
  if drawn.turns.size >= @draw_size { @draw_size *= 2 }
  drawn
}

// A queue that was held keeps its count of bytes, so it catches up once it's released.
pub fn Contest.end_round(
  edit self,
  plan: Plan,
  edit credits: Credits,
  fronts: Fronts,
  round: Round,
  departures: [Departure],
) {
  for held in @holds.release(plan, fronts, round.turns) {
    match held {
      :queue(contender) => @enter(contender)
      :undrawn(class) => @undrawn.push(class)
      :source(source) => if edit @sources is some(sources) { sources.release(source) }
    }
  }

  for departure in departures { @sent.note(departure.contender()) }
  if edit @sources is some(sources) {
    sources.end_round(plan, edit credits, fronts, round.turns, departures)
  }
}

// Takes back a queue that has had its turn. If it sent nothing, its class is still among the
// undrawn.
pub fn Contest.enter(edit self, contender: Contender) {
  if contender.sent_bytes == 0 { return }
  @sent.note(contender)
  @by_sent_bytes.get_or_insert(contender.sent_bytes, []).push(contender)
}
