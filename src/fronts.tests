import ./flows { SmallPositive, plan_of }

type Few = Int where 0 <= it <= 2
data Change { class: Few, port: Few, size: SmallPositive? }

test "the fronts agree with a plain table of classes and ports" (changes: List<Change>) {
  var fronts = Fronts(plan_of("link,,1,1, a,link,0,1, b,link,0,1,"))
  var sizes: List<List<Int?>> = List.filled(3, [none, none, none])
  for change in changes {
    fronts.set(change.class, change.port, change.size)
    sizes[change.class][change.port] = change.size
    backlogged = fronts.backlogged_leaves()
    for class, by_port in sizes {
      smallest = by_port.filter_map(size => size).min()
      expect fronts.smallest(class) == smallest and backlogged.has(class) == (smallest is not none)
    }
  }
}
