// Reads back what a run sent in each tick, from the calls that it made to the buckets.
import ./plan { ClassId, Plan }
import ./tree { Buckets }

pub data Send { class: ClassId, size: Int, borrowed: Int }
pub data Tick { sends: List<Send>, is_anyone_owed: Bool }

pub fn Tick.sent_by(self, class: ClassId) -> Int {
  @sends.sum(send => if send.class == class { send.size } else { 0 })
}

// Returns what was charged, in order, in each tick that the test's one run didn't skip. The root's
// refill is the last of a tick.
pub fn recorded_ticks(plan: Plan) -> List<Tick> {
  var ticks = List<Tick>(), owed = plan.classes.map(_ => 0), charged = plan.classes.map(_ => 0)
  var tokens = plan.classes.map(_ => 0)
  for call in Buckets.set.calls {
    (class, bucket) = (call.args.class, call.args.bucket)
    if bucket.sent_this_tick == 0 {
      owed[class] = bucket.owed
      if class == 0 {
        ticks.push(Tick { sends: [], is_anyone_owed: owed.sum() > 0 })
      }
    } else if plan.classes[class].is_leaf {
      size = bucket.charged - charged[class]
      borrowed = size - (tokens[class] - bucket.tokens)
      ticks[ticks.size - 1].sends.push(Send { class, size, borrowed })
      charged[class] = bucket.charged
    }

    tokens[class] = bucket.tokens
  }

  ticks
}

// Adds up what a class sent from tick `from` up to `to`, in the test's one run.
pub fn sent_between(plan: Plan, name: Str, from: Size, to: Size) -> Int {
  class = plan.find(name) else panic("it's in the plan")
  recorded_ticks(plan)[from..to].sum(tick => tick.sent_by(class))
}
