// Reads the tree of traffic classes, and refuses one whose guarantees couldn't be kept.
import csv
import ./bucket { Rate }
import ./input { Invalid, invalid_line }

const default_queue_limit = 1000

pub type ClassId = Size  // A position in `Plan.classes`.
type QueueLimit = Int where it >= 1

pub data Class {
  name: Text,
  parent: ClassId?,
  depth: Size,  // The root's is 0.
  is_leaf: Bool,
  rate: Rate,
  ceiling: Rate,
  promised_to_children: Rate,
  largest_packet: Rate,     // The lowest ceiling of this class and its ancestors.
  queue_limit: QueueLimit,  // In packets, on each port.
}

// The root is first, and each class is followed by its descendants.
pub type Plan { pub readonly classes: List<Class>, ids: Map<Text, ClassId> }

pub fn Plan.find(self, name: Str) -> ClassId? { @ids.get(name) }

// Returns the class and then all its ancestors, nearest first.
pub fn Plan.path(self, class: ClassId) -> List<ClassId> {
  var path: List<ClassId> = [class], current = class
  while @classes[current].parent is some(parent) {
    path.push(parent)
    current = parent
  }

  path
}

data Row { class: Text, parent: Text?, rate: Rate, ceiling: Rate, queue: QueueLimit? }
Row is csv.Csv

// A row, and the names of the rows that give it as their parent.
type Entry { line: Int, row: Row, children: List<Text> = [] }

pub fn parse(text: Str) -> Plan fails Invalid {
  var entries = read_entries(text)
  root = link_children(edit entries)
  var plan = Plan { classes: [], ids: Map() }, pending: List<Text> = [root]
  while pending.pop() is some(name) {
    plan.add(name, entries)
    pending.append(entries[name].children.reversed())
  }

  for name, entry in entries {
    if plan.find(name) is none {
      fail invalid_line(entry.line, "the parents of \"{name}\" go round in a circle")
    }
  }

  plan
}

fn read_entries(text: Str) -> Map<Text, Entry> {
  var entries = Map<Text, Entry>()
  input.each_row<Row>(text, ["queue"], (line, row) => {
    name = row.class
    if name.is_empty() { fail invalid_line(line, "the class has no name") }
    if entries.has(name) {
      fail invalid_line(line, "there's already a class \"{name}\"")
    }

    if row.ceiling < row.rate { fail invalid_line(line, "the ceiling is below the rate") }
    entries[name] = Entry { line, row }
  })

  entries
}

// Fills in each entry's children, and returns the name of the root.
fn link_children(edit entries: Map<Text, Entry>) -> Text {
  var root: Text? = none
  for name in entries.keys() {
    Entry { line, row, .. } = copy entries[name]
    if row.parent is some(parent_name) {
      edit parent = entries.get(parent_name)
        else fail invalid_line(line, "there's no class \"{parent_name}\" to be the parent")
      parent.children.push(name)
    } else {
      if root is some(first) { fail invalid_line(line, "\"{first}\" is already the root") }

      // Without any income, the queues would never drain.
      if row.rate == 0 { fail invalid_line(line, "the root's rate can't be 0") }
      root = name
    }
  }

  root else fail Invalid { message: "there's no root, which is a class with no parent" }
}

// Adds a class whose parent has been added.
fn Plan.add(edit self, name: Str, entries: Map<Text, Entry>) {
  Entry { line, row, children } = entries[name]
  promised = children.sum(child => i128(entries[child].row.rate))
  if promised > row.rate {
    fail invalid_line(line, "the children's rates add up to {promised}, which is above {row.rate}")
  }

  if row.queue is not none and not children.is_empty() {
    fail invalid_line(line, "\"{name}\" has children, so it has no queue")
  }

  parent = row.parent.map(parent_name => @ids[parent_name])
  above = parent.map(id => @classes[id])
  @ids[name] = @classes.size
  @classes.push(Class {
    name,
    parent,
    depth: above.map(class => class.depth + 1) else 0,
    is_leaf: children.is_empty(),
    rate: row.rate,
    ceiling: row.ceiling,
    promised_to_children: Int(promised),
    largest_packet: min(row.ceiling, above?.largest_packet else row.ceiling),
    queue_limit: row.queue else default_queue_limit,
  })
}
