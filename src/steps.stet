// The steps of a tick, and what a packet may spend in each.
import ./bucket { Bucket, PacketSize }
import ./plan { Plan }
import ./tree { Terms }

pub type Step =
  | dues                           // The tokens up to the nearest class whose due has room.
  | saved                          // All its class's own tokens.
  | borrowing(lender_depth: Size)  // Those of its ancestors too, up to the one at this depth.

// The order keeps a burst or a borrower from using up an ancestor's ceiling that another class's
// guarantee needs. The dues go first, and always fit together if nobody is owed anything. Deeper
// lenders go before higher ones, since a parent's own tokens are guaranteed to its children.
pub fn steps_of(plan: Plan) -> List<Step> {
  deepest = plan.classes.map(class => class.depth).max() else panic("a plan has a root")
  var steps: List<Step> = [:dues, :saved]
  for depth in reverse 0..deepest { steps.push(:borrowing(depth)) }
  steps
}

// Returns none if the packet would be refused, or its class has no ancestor at the step's depth.
pub fn Step.terms_for(self, path: [Bucket], size: PacketSize) -> Terms? {
  payers = match self {
    :dues => {
      at = try tree.nearest_due(path, size)
      return Terms { payers: at + 1, within_due: true }
    }
    :saved => 1
    :borrowing(depth) if depth < path.size - 1 => path.size - depth
    :borrowing(_) => return none
  }

  if bucket.can_send(path, size, payers) { Terms { payers } } else { none }
}
