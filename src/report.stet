// Lays out the results for people to read.
import unicode
import ./plan { Class, Plan }
import ./shaper { ClassResult }

pub fn render(plan: Plan, results: [ClassResult]) -> Text {
  var sections: List<Text> = [
    throughput(plan, results),
    borrowing(plan, results),
    queues(plan, results),
    starved(plan, results),
  ]
  if plan.is_ranked { sections.push(ranks(plan, results)) }
  sections.join("\n")
}

fn throughput(plan: Plan, results: [ClassResult]) -> Text {
  var rows = List<List<Text>>()
  for id, class in plan.classes {
    ClassResult { sent_bytes, peak, tally, .. } = results[id]
    mean = tally.active_ticks().map(ticks => (F64(sent_bytes) / F64(ticks)).to_fixed(1)) else "-"
    borrowed = tally.borrowed.values().sum()
    rows.push([
      indented(class),
      "{class.rate}",
      "{class.ceiling}",
      mean,
      "{peak}",
      "{sent_bytes}",
      "{borrowed}",
    ])
  }

  header = ["class", "rate", "ceiling", "mean/tick", "peak/tick", "sent", "borrowed"]
  section("Throughput, in bytes", header, rows, name_columns: 1)
}

fn borrowing(plan: Plan, results: [ClassResult]) -> Text {
  var rows = List<List<Text>>()
  for id, class in plan.classes {
    for lender in plan.path(id).ids {
      bytes = results[id].tally.borrowed.get(lender) else continue
      rows.push([class.name, plan.classes[lender].name, "{bytes}"])
    }
  }

  section("Borrowing", ["class", "from", "bytes"], rows, name_columns: 2)
}

fn queues(plan: Plan, results: [ClassResult]) -> Text {
  var rows = List<List<Text>>()
  for id, class in plan.classes {
    tally = results[id].tally
    counts = [tally.offered, tally.sent(), tally.dropped_when_full, tally.dropped_as_too_large]
    delays: List<Text> = if tally.delays() is some(delay) {
      [delay.mean.to_fixed(1), "{delay.median}", "{delay.p99}", "{delay.max}"]
    } else {
      ["-", "-", "-", "-"]
    }

    rows.push([indented(class)] + counts.map(count => "{count}") + delays)
  }

  header = ["class", "offered", "sent", "drop:full", "drop:size", "mean", "median", "p99", "max"]
  section("Packets, and their queue delays in ticks", header, rows, name_columns: 1)
}

fn starved(plan: Plan, results: [ClassResult]) -> Text {
  var rows = List<List<Text>>()
  for id, class in plan.classes {
    for cause, when in results[id].starvation.by_cause {
      (lender, blocker) = (plan.classes[cause.lender].name, plan.classes[cause.blocker].name)
      rows.push([class.name, lender, blocker, "{when.ticks}", "{when.first_tick}"])
    }
  }

  header = ["class", "spare at", "held by ceiling of", "ticks", "first tick"]
  section("Starved while an ancestor had tokens to spare", header, rows, name_columns: 3)
}

fn ranks(plan: Plan, results: [ClassResult]) -> Text {
  var rows = List<List<Text>>()
  for id in 1..plan.classes.size {
    class = plan.classes[id]
    outranked = results[id].outranked_ticks
    rows.push([indented(class), "{class.priority}", "{class.weight}", "{outranked}"])
  }

  header = ["class", "priority", "weight", "outranked"]
  section("Priorities and weights", header, rows, name_columns: 1)
}

fn indented(class: Class) -> Text { "  ".repeat(class.depth) + class.name }

// The first `name_columns` are aligned left, and the rest, which are numbers, right.
fn section(title: Str, header: [Str], take rows: List<List<Text>>, name_columns: Size) -> Text {
  if rows.is_empty() { return "{title}: none\n" }
  rows.insert(0, header.map(name => copy name))
  alignments =
    List<unicode.Align>.filled_by(header.size, i => if i < name_columns { :left } else { :right })
  "{title}\n{unicode.format_table(rows, alignments)}"
}
