// Draws by lot the queues that have sent nothing yet in a step, as those go first.
//
// On a slow link, thousands could send as a step begins, and the first few use up all there is. So
// they're kept by class, and only a few of each port's are given a turn before it looks again.
import random
import ./bucket { PacketSize }
import ./egress { Contender, Turn }
import ./fronts { Fronts }
import ./plan { ClassId, Plan }
import ./steps { Step }
import ./tree { Buckets, PathReader, Terms }

// What each queue has sent in a step. It takes that count with it from one due to the next.
pub type SentBytes { by_class: Map<ClassId, Map<Size, Int>> = Map() }

pub fn SentBytes.new() -> SentBytes { SentBytes {} }

pub fn SentBytes.note(edit self, queue: Contender) {
  @by_class.get_or_insert(queue.class, Map())[queue.port] = queue.sent_bytes
}

pub fn SentBytes.contender(self, class: ClassId, port: Size) -> Contender {
  Contender { port, class, sent_bytes: @by_class.get(class)?.get(port) else 0 }
}

// A class whose queues can send on these terms, if their first packets are at most `largest`. In
// the step for dues, they're those of the nearest due that one of them can go on.
pub data Opening { class: ClassId, terms: Terms, top_payer: ClassId, largest: Int }

fn Opening.turn(self, port: Size, first_size: PacketSize) -> Turn {
  contender = Contender { port, class: @class }
  Turn { contender, terms: @terms, first_size, top_payer: @top_payer }
}

// Returns an opening for each of these classes in which a queue that has sent nothing can send.
pub fn find_openings(
  plan: Plan,
  fronts: Fronts,
  step: Step,
  classes: [ClassId],
  sent: SentBytes,
) -> List<Opening> {
  var openings = List<Opening>(), path = PathReader()
  if classes.is_empty() { return openings }

  // On a full link this rules out most classes, and it's quicker than reading their buckets.
  room = Buckets.get(0).room()
  for class in classes {
    var size = fronts.smallest(class) else continue
    if size > room { continue }
    if sent.by_class.get(class) is some(senders) {
      size = fronts.of(class).first_where(front => not senders.has(front.port))?.size else continue
    }

    path.move_to(plan, class)
    terms = step.terms_for(path.buckets, size) else continue
    top_payer = path.ids[terms.payers - 1]
    openings.push(Opening { class, terms, top_payer, largest: terms.largest(path.buckets) })
  }

  openings
}

// `largest` is that of all the packets that they were drawn from, so the lot doesn't change how far
// a queue may get ahead.
pub data Drawn { turns: List<Turn>, largest: Int }

// Draws up to `size` queues for each port, from those that the openings let send.
pub fn draw(
  openings: [Opening],
  fronts: Fronts,
  sent: SentBytes,
  port_count: Size,
  size: Size,
  edit rng: random.Rng,
) -> Drawn {
  var by_port = List.filled(port_count, List<(Size, PacketSize)>()), largest = 0
  for i, opening in openings {
    senders = sent.by_class.get(opening.class)
    for front in fronts.of(opening.class) {
      if front.size > opening.largest { break }
      if senders is some(ports) and ports.has(front.port) { continue }
      by_port[front.port].push((i, front.size))
      largest = max(largest, front.size)
    }
  }

  var turns = List<Turn>()
  for port, edit queues in by_port {
    for _ in 0..min(size, queues.size) {
      (i, first_size) = queues.swap_remove(rng.below(queues.size))
      turns.push(openings[i].turn(port, first_size))
    }
  }

  Drawn { turns, largest }
}
