// Decides who sends next. This is how the modules that take part fit together.
//
// A tick goes through its steps (steps.stet), and each step has a *contest*, which is played in
// *rounds*. The contest gives *turns* to the queues that have sent the least in the step, so that
// they get equal bytes, and their ports then race to use them (ports.stet). At first no queue has
// sent anything, so those are given turns a few at a time, by a *draw* (draw.stet).
//
// A packet that needs only its own class's due or tokens takes part just like that. Any other has
// to pass the contest's *gate*, which is of one of two kinds for the whole run:
//
// - Without priorities or weights, it's just the *holds* (holds.stet). They keep a queue off a
//   parent's due until no packet can go on a deeper one.
// - With them, it's the *sources* (sources.stet). The ancestor whose due or tokens the packet needs
//   is its source, and takes part in place of the queues beneath it. Each source has a *ranking*
//   (ranking.stet), which picks its *nominees* by priority and credit (credit.stet). The sources
//   have holds of their own, and keep the order among their dues themselves.
//
// A source *waits* if it can't pay for the class that its ranking picks. Its contest then outlasts
// its step, since a later packet may leave no room for that class, and so end the wait. The
// contests that begin meanwhile are *interruptible*, and send one packet in each round.
import random
import sorted { SortedMap }
import ./credit { Credits }
import ./draw { Drawn, Opening, SentBytes }
import ./egress { Contender, Egress, Turn }
import ./fronts { Fronts }
import ./holds { Holds }
import ./plan { ClassId, Plan }
import ./ports { Outcome, Ports, Round }
import ./sources { Sources }
import ./steps { Step }
import ./tree { Terms }

// Plays the next round of the first contest that has one, or returns false if none has. `contests`
// are in the order of their steps, and `send` is as for `Ports.play`.
pub fn play_round(
  plan: Plan,
  edit contests: [Contest],
  edit ports: Ports,
  edit credits: Credits,
  send: fn(edit [Egress], Int),
) -> Bool {
  for at in 0..contests.size {
    round = contests[at].next_round(plan, credits, ports) else continue
    outcome = ports.play(round, send)
    contests[at].end_round(plan, edit credits, ports.fronts, round, outcome)

    // A packet that's sent in one step can change a source's choice in any.
    for edit contest in contests {
      if edit contest.gate is :sources(sources) { sources.notice(plan, credits, round, outcome) }
    }

    return true
  }

  false
}

// It keeps the contenders of all the ports, between their turns.
pub type Contest {
  step: Step,
  is_interruptible: Bool,  // Whether a source of an earlier step was waiting as this one began.
  first_openings: List<Opening>,  // This is empty after the first round.
  undrawn: List<ClassId> = [],  // The classes that may still have a queue that has sent nothing.
  draw_size: Size = 4,  // For each port. It doubles as needed, so that a busy step has few draws.
  by_sent_bytes: SortedMap<Int, List<Contender>> = SortedMap(),
  sent: SentBytes,
  gate: Gate,
  rng: random.Rng,
}

// What decides when a packet may use an ancestor's due or tokens.
type Gate =
  | holds(Holds<Held>)  // Its queue competes like any other, once no deeper due has a packet.
  | sources(Sources)    // The ancestor chooses among the queues beneath it, by priority and credit.

type Held =
  | queue(Contender)
  | undrawn(ClassId)  // All of the class's queues that have sent nothing in the step.

// `backlogged` includes each class that has a packet.
pub fn Contest.new(
  plan: Plan,
  fronts: Fronts,
  step: Step,
  backlogged: [ClassId],
  is_interruptible: Bool,
  edit rng: random.Rng,
) -> Contest {
  sent = SentBytes()
  first_openings = draw.find_openings(plan, fronts, step, backlogged, sent)
  gate: Gate = if plan.is_ranked {
    :sources(Sources(plan, step, first_openings, rng.next()))
  } else {
    :holds(Holds<Held>.new(plan, first_openings, :of_all_descendants))
  }

  Contest { step, is_interruptible, first_openings, sent, gate, rng: random.new(rng.next()) }
}

// Says whether a source could pay for some packet, but not for that of the class that it chose.
pub fn Contest.has_waiting_source(self) -> Bool {
  @gate is :sources(sources) and sources.is_any_waiting()
}

// Returns none if no queue can send in this step, unless a source's wait ends. Otherwise a queue
// that can't send is out for good, as tokens only come with a tick.
fn Contest.next_round(edit self, plan: Plan, credits: Credits, ports: Ports) -> Round? {
  if edit @gate is :sources(sources) { sources.choose(plan, credits, ports.fronts, @sent) }
  if @is_interruptible { @round_of_one_packet(plan, ports) } else { @full_round(plan, ports) }
}

// It's for the queues that have sent the least, and lets them get ahead by the largest of their
// packets. With mixed sizes there are many small rounds, so one mustn't visit every queue.
fn Contest.full_round(edit self, plan: Plan, ports: Ports) -> Round? {
  drawn = @draw(plan, ports)
  var turns = drawn.turns
  loop {
    if edit @gate is :sources(sources) {
      // A nominee joins the queues that have sent the same, or goes first if it has sent less.
      below_next = @by_sent_bytes.first().map(next => next.key - 1)
      limit = turns.first()?.contender.sent_bytes else below_next
      sources.add_nominees(plan, limit, edit turns)
    }

    if not turns.is_empty() {
      return Round { quota: max(quota_for(turns), drawn.largest), turns }
    }

    least = try @by_sent_bytes.pop_first()
    turns = least.value.filter_map(queue => ports.egresses[queue.port].turn_for(queue, @step))
    turns.retain(turn => {
      @gate.lets_through(plan, ports.fronts, turn.terms, turn.top_payer, :queue(turn.contender))
    })
  }
}

// Any packet may end the wait of an earlier step's source, which then goes first. So this sends
// just one, from a source or a queue that has sent the least. Only the dues have both, and no step
// comes before them.
fn Contest.round_of_one_packet(edit self, plan: Plan, ports: Ports) -> Round? {
  var turns = if edit @gate is :sources(sources) { sources.take_first_nominees(plan) } else { [] }
  if turns.is_empty() { turns.push(try @draw_one_queue(plan, ports)) }
  Round { quota: quota_for(turns), turns }
}

// Returns the lowest quota that lets each of them send its first packet.
fn quota_for(turns: [Turn]) -> Int {
  var quota = 0
  for turn in turns {
    quota = max(quota, turn.contender.sent_bytes + turn.first_size)
  }

  quota
}

// Draws by lot from the queues that can send and have sent the least.
fn Contest.draw_one_queue(edit self, plan: Plan, ports: Ports) -> Turn? {
  loop {
    if not @by_sent_bytes.has(0) {
      for turn in @draw(plan, ports).turns { @add_contender(turn.contender) }
    }

    least = try @by_sent_bytes.first()?.key
    edit tied = @by_sent_bytes.get(least) else panic("it's the first")
    queue = tied.swap_remove(@rng.below(tied.size))
    if tied.is_empty() { _ = @by_sent_bytes.remove(least) }
    if ports.egresses[queue.port].turn_for(queue, @step) is some(turn) { return turn }
  }
}

// Says whether the queues may have turns on these terms now. If not, the gate sees to them: they
// come back when their hold ends, or when their source nominates them.
fn Gate.lets_through(
  edit self,
  plan: Plan,
  fronts: Fronts,
  terms: Terms,
  top_payer: ClassId,
  queues: Held,
) -> Bool {
  if terms.payers == 1 { return true }
  match edit self {
    :holds(holds) => not terms.within_due or not holds.hold(plan, fronts, top_payer, queues)
    :sources(_) => false
  }
}

fn Contest.draw(edit self, plan: Plan, ports: Ports) -> Drawn {
  fronts = ports.fronts
  var openings = replace(edit @first_openings, [])
  openings.append(draw.find_openings(plan, fronts, @step, replace(edit @undrawn, []), @sent))
  openings.retain(opening => {
    @gate.lets_through(plan, fronts, opening.terms, opening.top_payer, :undrawn(opening.class))
  })

  if openings.is_empty() { return Drawn { turns: [], largest: 0 } }
  @undrawn = openings.map(opening => opening.class)
  drawn = draw.draw(openings, fronts, @sent, ports.egresses.size, @draw_size, edit @rng)
  if drawn.turns.size >= @draw_size { @draw_size *= 2 }
  drawn
}

// A queue that was held keeps its count of bytes, so it catches up once it's released.
fn Contest.end_round(
  edit self,
  plan: Plan,
  edit credits: Credits,
  fronts: Fronts,
  round: Round,
  outcome: Outcome,
) {
  for contender in outcome.contenders {
    // If it sent nothing, its class is still among the undrawn.
    if contender.sent_bytes == 0 { continue }
    @sent.note(contender)
    @add_contender(contender)
  }

  for win in outcome.wins { @sent.note(win.contender()) }
  match edit @gate {
    :holds(holds) => for held in holds.release(plan, fronts, round.turns) {
      match held {
        :queue(contender) => @add_contender(contender)
        :undrawn(class) => @undrawn.push(class)
      }
    }
    :sources(sources) => sources.end_round(plan, edit credits, fronts, round, outcome)
  }
}

fn Contest.add_contender(edit self, contender: Contender) {
  @by_sent_bytes.get_or_insert(contender.sent_bytes, []).push(contender)
}
