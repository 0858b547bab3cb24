import concurrency_check
import cores
import ./plan as plans { ClassId }

// The ids are link 0, office 1, web 2, voice 3 and guest 4.
fn sample_plan() -> Plan {
  plans.parse("""
    class,parent,rate,ceiling
    link,,10,30
    office,link,6,20
    web,office,2,12
    voice,office,3,6
    guest,link,1,15
    """)
}

const no_backlog = [false; 5]

fn tokens() -> List<Int> { List.filled_by(5, id => Buckets.get(id).tokens) }

test "a parent only gets the tokens that its children have no room for" {
  plan = sample_plan()
  var cells = full_buckets(plan)
  with Buckets = edit cells {
    expect tokens() == [40, 26, 14, 9, 16]
    expect charge(plan.path(2), 12, Terms { payers: 3 }) == [12, 0, 0]
    start_tick(plan, 1, no_backlog)
    expect charge(plan.path(2), 12, Terms { payers: 3 }) == [4, 8, 0]
    expect tokens() == [40, 18, 0, 9, 16]

    // The office earns 1 of its own, and the 3 of voice, which is idle.
    start_tick(plan, 1, no_backlog)
    expect tokens() == [40, 22, 2, 9, 16]
  }
}

const rates = [10, 6, 2, 3, 1]

table Leaf | path: [ClassId] {
  web      | [2, 1, 0]
  voice    | [3, 1, 0]
  guest    | [4, 0]
}

type SmallSize = Int where 1 <= it <= 12

type Action =
  | on_own_due(Leaf, SmallSize)
  | on_top_due(Leaf, SmallSize)  // That of the class just below the link.
  | send(Leaf, SmallSize)
  | borrow(Leaf, SmallSize)
  | tick(backlogged: List<Leaf>)

type Actions = List<Action> where it.size <= 8

fn has_backlog(id: ClassId, leaves: [Leaf]) -> Bool {
  id > 0 and leaves.any(leaf => leaf.path.has(id))
}

fn perform(plan: Plan, action: Action) -> List<Int>? {
  match action {
    :on_own_due(leaf, size) =>
      charge(plan.path(leaf.path[0]), size, Terms { payers: 1, within_due: true })
    :on_top_due(leaf, size) =>
      charge(plan.path(leaf.path[0]), size, Terms { payers: leaf.path.size - 1, within_due: true })
    :send(leaf, size) => charge(plan.path(leaf.path[0]), size, Terms { payers: 1 })
    :borrow(leaf, size) => charge(plan.path(leaf.path[0]), size, Terms { payers: leaf.path.size })
    :tick(backlogged) => {
      start_tick(plan, 1, List.filled_by(5, id => has_backlog(id, backlogged)))
      none
    }
  }
}

fn buckets_after(actions: [Action], gaps: [Int], is_backlogged: [Bool]) -> List<Bucket> {
  plan = sample_plan()
  var cells = full_buckets(plan)
  with Buckets = edit cells {
    for action in actions { _ = perform(plan, action) }
    for gap in gaps { start_tick(plan, gap, is_backlogged) }
    List.filled_by(5, id => Buckets.get(id))
  }
}

test "skipping idle ticks is the same as going through them, whoever is backlogged" (
  actions: List<Action>,
  gap: SmallSize,
  is_backlogged: [Bool; 5],
) {
  expect buckets_after(actions, [gap], is_backlogged)
    == buckets_after(actions, List.filled(gap, 1), is_backlogged)
}

// The sample plan, one token at a time, with none of the real code.
data Model {
  tokens: [Int; 5] = [40, 26, 14, 9, 16],
  room: [Int; 5] = [30, 20, 12, 6, 15],
  charged: [Int; 5] = [0; 5],
  owed: [Int; 5] = [0; 5],
}

fn Model.rest_of_due(self, id: ClassId) -> Int {
  sent = Model {}.room[id] - @room[id]
  rates[id] + @owed[id] - sent
}

fn Model.perform(edit self, action: Action) -> List<Int>? {
  match action {
    :on_own_due(leaf, size) => {
      if size <= @rest_of_due(leaf.path[0]) { @send(leaf.path, size, 1) } else { none }
    }
    :on_top_due(leaf, size) => {
      payers = leaf.path.size - 1
      if size > @rest_of_due(leaf.path[payers - 1]) { return none }
      @send(leaf.path, size, payers)
    }
    :send(leaf, size) => @send(leaf.path, size, 1)
    :borrow(leaf, size) => @send(leaf.path, size, leaf.path.size)
    :tick(backlogged) => {
      for id in 0..5 {
        rest = min(max(@rest_of_due(id), 0), Model {}.room[id])
        @owed[id] = if has_backlog(id, backlogged) { rest } else { 0 }
      }

      @room = Model {}.room
      earners: List<(List<Int>, Int)> = [
        ([2, 1, 0], 2),
        ([3, 1, 0], 3),
        ([1, 0], 1),
        ([4, 0], 1),
        ([0], 3),
      ]
      for (path, income) in earners {
        for _ in 0..income {
          id = path.first_where(above => @tokens[above] < Model {}.tokens[above]) else continue
          @tokens[id] += 1
        }
      }

      none
    }
  }
}

fn Model.send(edit self, path: [ClassId], size: Int, payers: Int) -> List<Int>? {
  var next = self, paid = List.filled(path.size, 0)
  for _ in 0..size {
    payer = try path[..payers].find_where(id => next.tokens[id] > 0)
    next.tokens[path[payer]] -= 1
    paid[payer] += 1
    for id in path {
      if next.room[id] == 0 { return none }
      next.room[id] -= 1
      next.charged[id] += 1
    }
  }

  self = next
  paid
}

// Cores can switch at every operation, so this is a harder test than the program's tasks are.
test "ports that draw at once act as if they went in some order" (
  a: Actions,
  b: Actions,
  c: Actions,
) {
  plan = sample_plan()
  var cells = full_buckets(plan)
  with Buckets = edit cells {
    by_port = simulate(only: [], () => cores.map([a, b, c], actions => actions.map(action => {
      concurrency_check.call(
        action,
        concurrency_check.Timing {},
        each_action => perform(plan, each_action),
      )
    })))

    calls = concurrency_check.merge(by_port)
    expect calls.all(call => call.result is not none)
    violation = concurrency_check.find_violation(Model {}, calls, (model, call) => {
      call.result is some(paid) and paid == model.perform(call.request)
    })

    expect violation is none

    charged = List.filled_by(5, id => Buckets.get(id).charged)
    expect charged[0] == charged[1] + charged[4] and charged[1] == charged[2] + charged[3]
  }
}
