// Reads the tree of traffic classes, and refuses one whose guarantees couldn't be kept.
import csv
import ./bucket { Rate }
import ./input { Invalid, invalid_line }

const default_queue_limit = 1000
const default_priority = 0
const default_weight = 1

pub type ClassId = Size  // A position in `Plan.classes`.
type QueueLimit = Int where it >= 1
pub type Priority = Int where 0 <= it <= 7  // The best is 0.
pub type Weight = Int where 1 <= it <= 1000

pub data Class {
  name: Text,
  parent: ClassId?,
  depth: Size,  // The root's is 0.
  is_leaf: Bool,
  rate: Rate,
  ceiling: Rate,
  promised_to_children: Rate,
  lowest_ceiling: Rate,     // Of this class and its ancestors.
  queue_limit: QueueLimit,  // In pieces, on each port. An uncut packet is one.
  priority: Priority,
  weight: Weight,
}

// The root is first, and each class is followed by its descendants.
pub type Plan {
  pub readonly classes: List<Class>,
  pub readonly is_ranked: Bool,  // Whether any row gives a priority or a weight.
  ids: Map<Text, ClassId>,
}
  claim @classes.size > 0 and @classes[0].rate > 0
  claim every id in 0..@classes.size { follows_parent(@classes, id) }

  // No class promises more than it's guaranteed, or is guaranteed more than it may send.
  claim every id, class in @classes {
    class.promised_to_children == children_rates(@classes, id)
      and class.promised_to_children <= class.rate <= class.ceiling
      and class.is_leaf == (child_count(@classes, id) == 0)
  }

// Only the first class has no parent, and no class is its own ancestor.
pub spec fn follows_parent(classes: [Class], id: Int) -> Bool {
  require 0 <= id < classes.size

  class = classes[id]
  if class.parent is some(parent) {
    parent < id
      and class.depth == classes[parent].depth + 1
      and class.lowest_ceiling == min(class.ceiling, classes[parent].lowest_ceiling)
  } else {
    id == 0 and class.depth == 0 and class.lowest_ceiling == class.ceiling
  }
}

pub spec fn children_rates(classes: [Class], id: Int) -> Int {
  classes.sum(class => if class.parent == id { class.rate } else { 0 })
}

pub spec fn child_count(classes: [Class], id: Int) -> Int {
  classes.count(class => class.parent == id)
}

// Each class's rate is promised to it by its parent, apart from the root's.
pub proof fn unpromised_rates_add_up(plan: Plan) {
  claim plan.classes.sum(class => class.rate - class.promised_to_children) == plan.classes[0].rate

  classes = plan.classes
  promised_by_first(classes, classes.size)
  prove classes.sum(class => class.promised_to_children)
    == range_list(0, classes.size).sum(id => children_rates(classes, id))
  prove classes.sum(class => rate_from_first(class, classes.size))
    == classes[1..].sum(class => class.rate)
}

proof fn promised_by_first(classes: [Class], count: Int) {
  require count >= 0
  claim range_list(0, count).sum(id => children_rates(classes, id))
    == classes.sum(class => rate_from_first(class, count))

  if count > 0 { promised_by_first(classes, count - 1) }
}

// What the first `count` classes have promised to `class`.
spec fn rate_from_first(class: Class, count: Int) -> Int {
  if class.parent is some(parent) and parent < count { class.rate } else { 0 }
}

pub fn Plan.find(self, name: Str) -> ClassId? { @ids.get(name) }

// Every class has a due, apart from a root that has children.
pub fn Plan.has_due(self, class: ClassId) -> Bool { class > 0 or @classes[class].is_leaf }

// Returns the class itself if it has no children.
pub fn Plan.last_descendant(self, class: ClassId) -> ClassId {
  later = @classes[class + 1..]
  class + (later.find_where(other => other.depth <= @classes[class].depth) else later.size)
}

// A class and then all its ancestors, nearest first. Only `Plan.path` makes one, so no code can
// charge a packet to just some of them.
pub type ClassPath { pub readonly ids: List<ClassId> }
  claim @ids.size > 0 and @ids[@ids.size - 1] == 0
  claim every i in 0..@ids.size {
    every j in 0..i { @ids[i] < @ids[j] }
  }

pub fn Plan.path(self, class: ClassId) -> ClassPath {
  require class < @classes.size
  claim terminates
  claim result.ids[0] == class and result.ids.size == @classes[class].depth + 1
  claim every i in 1..result.ids.size { @classes[result.ids[i - 1]].parent == result.ids[i] }

  // A packet is too large for the class just if it's above one of these ceilings.
  claim every id in result.ids { @classes[class].lowest_ceiling <= @classes[id].ceiling }
  claim any id in result.ids { @classes[class].lowest_ceiling == @classes[id].ceiling }

  var ids: List<ClassId> = [class], current = class
  while @classes[current].parent is some(parent) {
    invariant ids.size > 0 and ids[ids.size - 1] == current
    invariant every id in ids { current <= id <= class }
    invariant @classes[class].lowest_ceiling == @classes[current].lowest_ceiling
      or any id in ids { @classes[class].lowest_ceiling == @classes[id].ceiling }
    decreases current

    ids.push(parent)
    current = parent
  }

  ClassPath { ids }
}

data Row {
  class: Text,
  parent: Text?,
  rate: Rate,
  ceiling: Rate,
  queue: QueueLimit?,
  priority: Priority?,
  weight: Weight?,
}

Row is csv.Csv

// A row, and the names of the rows that give it as their parent.
type Entry { line: Int, row: Row, children: List<Text> = [] }
  claim @row.rate <= @row.ceiling

// An entry, and the position of its parent's in the same list.
type Node { entry: Entry, parent: ClassId? }

pub fn parse(text: Str) -> Plan fails Invalid {
  var entries = read_entries(text)
  root = link_children(edit entries)
  plan = Plan.of(in_tree_order(entries, root))
  for name, entry in entries {
    if plan.find(name) is none {
      fail invalid_line(entry.line, "the parents of \"{name}\" go round in a circle")
    }
  }

  plan
}

fn read_entries(text: Str) -> Map<Text, Entry> {
  var entries = Map<Text, Entry>()
  input.each_row<Row>(text, ["queue", "priority", "weight"], (line, row) => {
    name = row.class
    if name.is_empty() { fail invalid_line(line, "the class has no name") }
    if entries.has(name) {
      fail invalid_line(line, "there's already a class \"{name}\"")
    }

    if row.ceiling < row.rate { fail invalid_line(line, "the ceiling is below the rate") }
    entries[name] = Entry { line, row }
  })

  entries
}

// Fills in each entry's children, and returns the name of the root.
fn link_children(edit entries: Map<Text, Entry>) -> Text {
  claim if succeeds { entries.get(result) is some(entry) and entry.row.rate > 0 }

  var root: Text? = none
  for name in entries.keys() {
    Entry { line, row, .. } = copy entries[name]
    if row.parent is some(parent_name) {
      edit parent = entries.get(parent_name)
        else fail invalid_line(line, "there's no class \"{parent_name}\" to be the parent")
      parent.children.push(name)
    } else {
      if root is some(first) { fail invalid_line(line, "\"{first}\" is already the root") }

      // Without any income, the queues would never drain.
      if row.rate == 0 { fail invalid_line(line, "the root's rate can't be 0") }

      // Only siblings are compared, and the root has none.
      if row.priority is not none { fail invalid_line(line, "the root can't have a priority") }
      if row.weight is not none { fail invalid_line(line, "the root can't have a weight") }
      root = name
    }
  }

  root else fail Invalid { message: "there's no root, which is a class with no parent" }
}

// Returns the root and its descendants, each followed by its own.
fn in_tree_order(entries: Map<Text, Entry>, root: Str) -> List<Node> {
  claim is_tree(result) and result[0].entry == entries[root]

  var nodes = List<Node>(), pending: List<Node> = [Node { entry: entries[root], parent: none }]
  while pending.pop() is some(node) {
    invariant if nodes.is_empty() {
      pending.size == 1 and pending[0].entry == entries[root]
    } else {
      nodes[0].entry == entries[root]
    }

    for child in reverse node.entry.children {
      pending.push(Node { entry: entries[child], parent: nodes.size })
    }

    nodes.push(node)
  }

  nodes
}

spec fn is_tree(nodes: [Node]) -> Bool {
  nodes.size > 0 and every id, node in nodes {
    if node.parent is some(parent) { parent < id } else { id == 0 }
  }
}

// What a node's children add up to.
type Children { count: Int = 0, rates: i128 = 0 }

fn children_by_node(nodes: [Node]) -> List<Children> {
  claim result.size == nodes.size
  claim every id, children in result {
    children.count == nodes.count(node => node.parent == id)
      and children.rates
        == nodes.sum(node => if node.parent == id { node.entry.row.rate } else { 0 })
  }

  var totals = List.filled(nodes.size, Children {})
  for node in nodes {
    parent = node.parent else continue
    totals[parent].count += 1
    totals[parent].rates += node.entry.row.rate
  }

  totals
}

fn Plan.of(nodes: [Node]) -> Plan {
  proved require is_tree(nodes) and nodes[0].entry.row.rate > 0

  children = children_by_node(nodes)
  var classes = List<Class>(), ids = Map<Text, ClassId>()
  for id, node in nodes {
    classes.push(class_of(node, children[id], node.parent.map(parent => classes[parent])))
    ids[node.entry.row.class] = id
  }

  is_ranked =
    nodes.any(node => node.entry.row.priority is not none or node.entry.row.weight is not none)
  Plan { classes, is_ranked, ids }
}

fn class_of(node: Node, children: Children, above: Class?) -> Class {
  Entry { line, row, .. } = node.entry
  promised = children.rates
  if promised > row.rate {
    fail invalid_line(line, "the children's rates add up to {promised}, which is above {row.rate}")
  }

  if row.queue is not none and children.count > 0 {
    fail invalid_line(line, "\"{row.class}\" has children, so it has no queue")
  }

  Class {
    name: row.class,
    parent: node.parent,
    depth: above.map(class => class.depth + 1) else 0,
    is_leaf: children.count == 0,
    rate: row.rate,
    ceiling: row.ceiling,
    promised_to_children: Int(promised),
    lowest_ceiling: min(row.ceiling, above?.lowest_ceiling else row.ceiling),
    queue_limit: row.queue else default_queue_limit,
    priority: row.priority else default_priority,
    weight: row.weight else default_weight,
  }
}
