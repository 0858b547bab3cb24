fn refusal(rows: Str, header: Str = "class,parent,rate,ceiling,queue") -> Text {
  _ = parse("{header}\n{rows}") catch e { return e.message }
  "accepted"
}

test "classes may come in any order, and are put in the tree's" {
  plan = parse("""
    class, parent, rate, ceiling, queue
    web, office, 30, 90, 5
    office, link, 60, 80,
    guest, link, 0, 50,
    link, , 100, 100,
    voice, office, 20, 20,
    """)

  expect plan.classes.map(class => class.name) == ["link", "office", "web", "voice", "guest"]
  expect plan.classes.map(class => class.depth) == [0, 1, 2, 2, 1]
  expect plan.classes.map(class => class.is_leaf) == [false, false, true, true, true]
  expect plan.classes.map(class => class.promised_to_children) == [60, 50, 0, 0, 0]
  expect plan.classes.map(class => class.lowest_ceiling) == [100, 80, 80, 20, 50]
  expect plan.classes[2].queue_limit == 5 and plan.classes[3].queue_limit == 1000
  expect plan.find("voice") == 3 and plan.find("video") is none
  expect plan.path(3).ids == [3, 1, 0] and plan.path(0).ids == [0]
}

test refusal {
  "a,,5,5,"                     => "accepted"
  "a,,5,5,\nb,a,2,9,\nc,a,3,9," => "accepted"
  "a,,5,5,\nb,a,3,9,\nc,a,3,9," => "line 2: the children's rates add up to 6, which is above 5"
  ""                            => "there's no root, which is a class with no parent"
  "a,a,5,5,"                    => "there's no root, which is a class with no parent"
  "a,,5,5,\nb,,5,5,"            => "line 3: \"a\" is already the root"
  "a,,5,5,\na,a,5,5,"           => "line 3: there's already a class \"a\""
  "a,,5,5,\nb,x,5,5,"           => "line 3: there's no class \"x\" to be the parent"
  "a,,5,5,\nb,c,1,1,\nc,b,1,1," => "line 3: the parents of \"b\" go round in a circle"
  "a,,5,5,9\nb,a,1,1,"          => "line 2: \"a\" has children, so it has no queue"
  ",,5,5,"                      => "line 2: the class has no name"
  "a,,5,4,"                     => "line 2: the ceiling is below the rate"
  "a,,0,4,"                     => "line 2: the root's rate can't be 0"
  "a,,-1,4,"                    => "line 2: rate: must be 0 to 1000000000000"
  "a,,5,5,0"                    => "line 2: queue: must be at least 1"
  "a,,5"                        => "line 2: a row has a different number of cells than the header"
}

test "only an optional column may be left out, and a misspelled one is noticed" {
  expect refusal("a,,5,5", "class,parent,rate,ceiling") == "accepted"
  expect refusal("a,,5", "class,parent,rate") == "the header has no column \"ceiling\""
  expect refusal("a,,5,5,9", "class,parent,rate,ceiling,qeue")
    == "the header has an unknown column \"qeue\""
}

// ## Priorities and weights

const ranked_header = "class,parent,rate,ceiling,priority,weight"

test "a blank priority is 0, and a blank weight is 1" {
  plan = parse("{ranked_header}\nlink,,5,5,,\na,link,0,5,7,\nb,link,0,5,,1000")
  expect plan.classes[1..].map(class => (class.priority, class.weight)) == [(7, 1), (0, 1000)]
}

fn is_ranked(cells: Str) -> Bool {
  parse("{ranked_header}\nlink,,5,5,,\na,link,0,5,,\nb,link,0,5,{cells}").is_ranked
}

test is_ranked {
  ","   => false
  " , " => false
  "0,"  => true
  ",1"  => true
}

fn rank_refusal(root: Str, child: Str) -> Text {
  refusal("link,,5,5,{root}\na,link,0,5,{child}", ranked_header)
}

test "a mistake in a priority or a weight names its column" {
  expect rank_refusal(",", each("-1,", "8,")) == "line 3: priority: must be 0 to 7"
  expect rank_refusal(",", each(",0", ",1001")) == "line 3: weight: must be 1 to 1000"
  expect rank_refusal(",", "high,").starts_with("line 3: priority: ")
  expect rank_refusal(",", ",1.5").starts_with("line 3: weight: ")
  expect rank_refusal("0,", ",") == "line 2: the root can't have a priority"
  expect rank_refusal(",1", ",") == "line 2: the root can't have a weight"
}

// ## Generated rows

type Small = Int where 0 <= it <= 5

// Row i is for the class "c{i}". Its parent may be any class, itself, or one that doesn't exist.
data RowSeed { parent: Small?, rate: Small, ceiling: Small }
type RowSeeds = List<RowSeed> where it.size <= 5

fn csv_of(rows: [RowSeed]) -> Text {
  var text = "class,parent,rate,ceiling\n"
  for i, row in rows {
    text.add("c{i},{row.parent.map(parent => "c{parent}") else ""},{row.rate},{row.ceiling}\n")
  }

  text
}

// Returns the row and those of its ancestors, or none if they don't lead to a root.
fn lineage(rows: [RowSeed], row: Int) -> List<Int>? {
  var found: List<Int> = [row]
  while rows[found[found.size - 1]].parent is some(parent) {
    if parent >= rows.size or found.has(parent) { return none }
    found.push(parent)
  }

  found
}

fn is_valid(rows: [RowSeed]) -> Bool {
  [root] = rows.filter(row => row.parent is none) else return false
  for i, row in rows {
    promised = rows.filter(child => child.parent == i).sum(child => Int(child.rate))
    if lineage(rows, i) is none or not (promised <= row.rate <= row.ceiling) { return false }
  }

  root.rate > 0
}

fn judge_parse(rows: [RowSeed]) {
  plan = parse(csv_of(rows)) catch _ {
    expect not is_valid(rows)
    return
  }

  expect is_valid(rows) and plan.classes.size == rows.size
  for i, row in rows {
    id = plan.find("c{i}") else panic("every row is a class")
    expect plan.classes[id].rate == row.rate and plan.classes[id].ceiling == row.ceiling
    expect plan.path(id).ids.map(above => plan.classes[above].name)
      == lineage(rows, i)?.map(above => "c{above}")

    // The report indents each class, so it has to come among its parent's descendants.
    if plan.classes[id].parent is some(parent) { expect plan.path(id - 1).ids.has(parent) }
  }
}

test "a plan is accepted just if it's valid, and then has the tree of its rows" (rows: RowSeeds) {
  judge_parse(rows)
}

// Few generated plans are valid, so this tries every way to give four classes their parents.
test "so is each plan of four classes" {
  rates: List<Small> = each([1, 5, 2, 1], [0, 0, 0, 1], [2, 2, 2, 2])
  for choice in 0..5.pow(4) {
    judge_parse(List.filled_by(4, i => {
      digit = choice / 5.pow(i) % 5
      RowSeed { parent: if digit == 4 { none } else { digit }, rate: rates[i], ceiling: 5 }
    }))
  }
}
