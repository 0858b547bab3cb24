// Runs a plan for a worked case.
import ./flows { plan_of, ranked_plan_of, traces_of }
import ./plan { Plan }
import ./shaper { ClassResult }

// Returns each class's result by its name. `rows` are as for `plan_of`.
pub fn run_plain(rows: Str, ports: [Text]) -> Map<Text, ClassResult> {
  results_by_name(plan_of(rows), ports)
}

// Here `rows` are as for `ranked_plan_of`.
pub fn run_ranked(rows: Str, ports: [Text]) -> Map<Text, ClassResult> {
  results_by_name(ranked_plan_of(rows), ports)
}

fn results_by_name(plan: Plan, ports: [Text]) -> Map<Text, ClassResult> {
  results = shaper.run(plan, traces_of(plan, ports))
  Map.of_pairs(List.filled_by(results.size, id => (plan.classes[id].name, results[id])))
}

// Returns its mean bytes in a tick, rounded down.
pub fn throughput(class: ClassResult) -> Int {
  class.sent_bytes / (class.tally.active_ticks() else 1)
}
