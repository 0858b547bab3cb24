// These tests run the real main on a simulated machine.
import server/scenarios { CommandResult, run_command, start_command, write_file }
import ./flows { flow }

const plan_file = """
  class,parent,rate,ceiling,queue
  link,,100,100,
  office,link,20,40,
  web,office,10,40,5
  idle,link,50,100,
  """

fn with_tool(scene: fn()) {
  files: List<(Str, Str)> = [
    ("plan.csv", plan_file),
    ("a.csv", "tick,class,bytes\n" + "3,web,40\n".repeat(6)),
    ("b.csv", "tick,class,bytes\n9,web,41\n"),
    ("empty.csv", "tick,class,bytes\n"),
    ("bad.csv", "tick,class,bytes\n0,web,1\n0,video,1\n"),
  ]
  scenarios.run(main, autostart: false, files: files.map(x => (x.0, x.1.bytes)), scene)
}

// Web sends one packet in each of five ticks. It has 50 + 4 * 10 tokens of its own, the office has
// 60 + 3 * 10, as it's still full in the second tick, and the link pays the last 20.
test "a report that was worked out by hand" with scenarios {
  report = """
    Throughput, in bytes
    class     rate  ceiling  mean/tick  peak/tick  sent  borrowed
    link       100      100       40.0         40   200         0
      office    20       40       40.0         40   200        20
        web     10       40       40.0         40   200       110
      idle      50      100          -          0     0         0

    Borrowing
    class   from    bytes
    office  link       20
    web     office     90
    web     link       20

    Packets, and their queue delays in ticks
    class     offered  sent  drop:full  drop:size  mean  median  p99  max
    link            7     5          1          1   2.0       2    4    4
      office        7     5          1          1   2.0       2    4    4
        web         7     5          1          1   2.0       2    4    4
      idle          0     0          0          0     -       -    -    -

    Starved while an ancestor had tokens to spare
    class  spare at  held by ceiling of  ticks  first tick
    web    link      web                     1           9
    web    link      office                  1           9

    """
  with_tool(() => {
    expect run_command("plan.csv a.csv b.csv") == CommandResult { stdout: report }
    expect run_command("plan.csv a.csv b.csv --repeatable") == CommandResult { stdout: report }
  })
}

const readme: [u8] = embed "../README.md"
const examples = embed "../examples/"

// Runs one of the README's commands, as from the top of the project.
fn run_example(args: Str) -> CommandResult { run_command(args.replace("examples/", "")) }

fn with_examples(scene: fn()) {
  scenarios.run(main, autostart: false, () => {
    for (name, bytes) in examples { write_file(name, bytes) }
    scene()
  })
}

// Returns the text as a block of the README would show it.
fn indented(text: Str) -> Text {
  text.lines().map(line => if line.is_empty() { "" } else { "    {line}" }).join("\n")
}

fn readme_commands() -> List<Text> {
  readme.utf8_lossy().lines().filter_map(line => copy line.strip_prefix("    tmp/linkshare "))
}

test "the README's first example prints the report that it shows" with scenarios {
  with_examples(() => {
    result = run_example(readme_commands()[0])
    expect result.exit_code == 0 and readme.contains("prints:\n\n{indented(result.stdout)}\n\n-")
  })
}

test "every command in the README runs, on the files that it names" with scenarios {
  with_examples(() => {
    expect readme_commands().size == 3
    for args in readme_commands() {
      expect args.words().all(word => word.starts_with("examples/") == word.ends_with(".csv"))
      expect run_example(args).exit_code == 0
    }
  })
}

test "the README shows the example plans as they are" {
  for name in ["plan.csv", "ranked.csv"] {
    (_, bytes) = examples.first_where(file => file.0 == name) else panic("it's an example")
    expect readme.contains("examples/{name}:\n\n{indented(bytes.utf8_lossy())}\n\n")
  }
}

test "a port may have no packets" with scenarios {
  with_tool(() => {
    result = run_command("plan.csv empty.csv")
    expect result.exit_code == 0 and result.stdout.contains("Borrowing: none\n")
  })
}

test "a mistake is reported with its file and line, and nothing else is printed" with scenarios {
  with_tool(() => {
    expect run_command("plan.csv a.csv bad.csv") == CommandResult {
      exit_code: 1,
      stderr: "linkshare: bad.csv: line 3: there's no class \"video\"\n",
    }

    expect run_command("a.csv plan.csv") == CommandResult {
      exit_code: 1,
      stderr: "linkshare: a.csv: the header has no column \"parent\"\n",
    }

    expect run_command("plan.csv x.csv")
      == CommandResult { exit_code: 2, stderr: "linkshare: x.csv: no such file or folder\n" }
    expect run_command("plan.csv").exit_code == 2
  })
}

test "a reader that goes away ends the tool with 141" with scenarios {
  with_tool(() => {
    process = start_command("plan.csv a.csv")
    process.close_output()
    expect process.wait_for_exit(1m) == 141
  })
}

const plain_header = "class,parent,rate,ceiling,queue"
const ranked_header = "class,parent,rate,ceiling,queue,priority,weight"

fn expect_report(
  classes: Str,
  ports: [Text],
  report: Str,
  header: Str = plain_header,
  options: Str = "",
) {
  traces = ports.map(rows => "tick,class,bytes\n{rows}")
  expect_report_of_files("{header}\n{classes.replace(" ", "\n")}", traces, report, options)
}

// The report mustn't depend on whether the ports race.
fn expect_report_of_files(plan_text: Str, traces: [Text], report: Str, options: Str = "") {
  scenarios.run(main, autostart: false, () => {
    write_file("plan.csv", plan_text)
    var args = "{options} plan.csv"
    for i, text in traces {
      write_file("eth{i}.csv", text)
      args.add(" eth{i}.csv")
    }

    expect run_command(args) == CommandResult { stdout: report }
    expect run_command("--repeatable {args}") == CommandResult { stdout: report }
  })
}

// ## Odd files

test "a plan may be just a root, and a trace may be out of order" with scenarios {
  ports: List<Text> = [
    "3,link,400\n0,link,1500\n3,link,1501\n0,link,1200\n0,link,100\n1,link,1500\n",
    "",
  ]
  report = """
    Throughput, in bytes
    class  rate  ceiling  mean/tick  peak/tick  sent  borrowed
    link   1000     1500     1150.0       1500  4600         0

    Borrowing: none

    Packets, and their queue delays in ticks
    class  offered  sent  drop:full  drop:size  mean  median  p99  max
    link         6     4          1          1   0.5       0    1    1

    Starved while an ancestor had tokens to spare: none

    """
  expect_report("link,,1000,1500,2", ports, report)
}

test "columns and classes may come in any order, with CRLF, and a run may pass the last tick"
    with scenarios {
  plan_text = "ceiling,class,rate,parent\r\n1500,web,500,office\r\n1000,guest,0,link\r\n"
    + "3000,office,1000,link\r\n3000,link,2000,\r\n"
  trace_text = "bytes,tick,class\n"
    + "1500,999999999999999999,web\n".repeat(3)
    + "1000,999999999999999999,guest\n1000,1000000000000000000,guest\n"
  report = """
    Throughput, in bytes
    class     rate  ceiling  mean/tick  peak/tick  sent  borrowed
    link      2000     3000     2166.7       2500  6500         0
      guest      0     1000     1000.0       1000  2000      1000
      office  1000     3000     1500.0       1500  4500         0
        web    500     1500     1500.0       1500  4500      1500

    Borrowing
    class  from    bytes
    guest  link     1000
    web    office   1500

    Packets, and their queue delays in ticks
    class     offered  sent  drop:full  drop:size  mean  median  p99  max
    link            5     5          0          0   0.6       0    2    2
      guest         2     2          0          0   0.0       0    0    0
      office        3     3          0          0   1.0       1    2    2
        web         3     3          0          0   1.0       1    2    2

    Starved while an ancestor had tokens to spare: none

    """
  expect_report_of_files(plan_text, [trace_text], report)
}

test "parents that go round in a circle are a mistake, even beside a sound tree" with scenarios {
  with_tool(() => {
    rows = "link,,1000,1000\nweb,link,500,1000\na,b,0,1000\nb,a,0,1000\n"
    write_file("circle.csv", "class,parent,rate,ceiling\n{rows}")
    write_file("eth0.csv", "tick,class,bytes\n0,web,100\n")
    expect run_command("circle.csv eth0.csv") == CommandResult {
      exit_code: 1,
      stderr: "linkshare: circle.csv: line 4: the parents of \"a\" go round in a circle\n",
    }
  })
}

// ## What classes are owed

test "a class below its rate loses no packet on a busy link" with scenarios {
  classes = "link,,12500,12500, video,link,1000,3000,2 web,link,11500,12500,30"
  ports: List<Text> = [
    flow("web", 500, 30, ticks: 8),
    "0,video,1500\n2,video,1500\n4,video,1500\n6,video,1500\n",
  ]
  report = """
    Throughput, in bytes
    class     rate  ceiling  mean/tick  peak/tick    sent  borrowed
    link     12500    12500    11555.6      12500  104000         0
      video   1000     3000      750.0       1500    6000         0
      web    11500    12500    10888.9      12500   98000         0

    Borrowing: none

    Packets, and their queue delays in ticks
    class    offered  sent  drop:full  drop:size  mean  median  p99  max
    link         244   200         44          0   0.3       0    1    1
      video        4     4          0          0   1.0       1    1    1
      web        240   196         44          0   0.3       0    1    1

    Starved while an ancestor had tokens to spare: none

    """
  expect_report(classes, ports, report)
}

test "a class makes up for packets that don't divide its rate" with scenarios {
  classes = "link,,12500,12500, video,link,2900,6000, web,link,9600,12500,"
  ports: List<Text> = [flow("web", 400, 30, ticks: 6) + flow("video", 1500, 2, ticks: 6)]
  report = """
    Throughput, in bytes
    class     rate  ceiling  mean/tick  peak/tick   sent  borrowed
    link     12500    12500    11250.0      12300  90000         0
      video   2900     6000     2571.4       3000  18000         0
      web     9600    12500     9000.0      10800  72000         0

    Borrowing: none

    Packets, and their queue delays in ticks
    class    offered  sent  drop:full  drop:size  mean  median  p99  max
    link         192   192          0          0   0.7       1    2    2
      video       12    12          0          0   0.5       0    1    1
      web        180   180          0          0   0.7       1    2    2

    Starved while an ancestor had tokens to spare: none

    """
  expect_report(classes, ports, report)
}

test "a class's ports share what it's owed" with scenarios {
  classes = "link,,12500,12500, video,link,1000,3000, web,link,11500,12500,"
  ports: List<Text> = [
    flow("web", 500, 30, ticks: 6),
    flow("video", 1500, 2),
    flow("video", 1500, 2),
  ]
  report = """
    Throughput, in bytes
    class     rate  ceiling  mean/tick  peak/tick   sent  borrowed
    link     12500    12500    12000.0      12500  96000         0
      video   1000     3000     1000.0       1500   6000         0
      web    11500    12500    11250.0      12500  90000         0

    Borrowing: none

    Packets, and their queue delays in ticks
    class    offered  sent  drop:full  drop:size  mean  median  p99  max
    link         184   184          0          0   0.9       1    4    5
      video        4     4          0          0   3.0       2    5    5
      web        180   180          0          0   0.9       1    2    2

    Starved while an ancestor had tokens to spare: none

    """
  expect_report(classes, ports, report)
}

test "a class within its rate may be delayed by one that's owed, and is then owed in its turn"
    with scenarios {
  classes = "link,,12500,12500, video,link,1000,3000, web,link,11500,12500,"
  ports: List<Text> = [flow("web", 500, 23, ticks: 6), "0,video,1500\n3,video,1500\n"]
  report = """
    Throughput, in bytes
    class     rate  ceiling  mean/tick  peak/tick   sent  borrowed
    link     12500    12500    12000.0      12500  72000         0
      video   1000     3000      600.0       1500   3000         0
      web    11500    12500    11500.0      12000  69000         0

    Borrowing: none

    Packets, and their queue delays in ticks
    class    offered  sent  drop:full  drop:size  mean  median  p99  max
    link         140   140          0          0   0.0       0    1    1
      video        2     2          0          0   1.0       1    1    1
      web        138   138          0          0   0.0       0    1    1

    Starved while an ancestor had tokens to spare: none

    """
  expect_report(classes, ports, report)
}

test "a class whose queues have emptied is owed nothing" with scenarios {
  classes = "link,,12500,12500, bulk,link,1000,12500, web,link,11500,12500,"
  ports: List<Text> = ["0,bulk,1500\n" + "20,bulk,1500\n".repeat(4), "20,web,500\n".repeat(23)]
  report = """
    Throughput, in bytes
    class    rate  ceiling  mean/tick  peak/tick   sent  borrowed
    link    12500    12500      863.6      11500  19000         0
      bulk   1000    12500      340.9       6000   7500         0
      web   11500    12500    11500.0      11500  11500         0

    Borrowing: none

    Packets, and their queue delays in ticks
    class   offered  sent  drop:full  drop:size  mean  median  p99  max
    link         28    28          0          0   0.1       0    1    1
      bulk        5     5          0          0   0.8       1    1    1
      web        23    23          0          0   0.0       0    0    0

    Starved while an ancestor had tokens to spare: none

    """
  expect_report(classes, ports, report)
}

test "a class is owed its rate below a parent, too" with scenarios {
  classes = "link,,12500,12500, office,link,500,3000, mail,office,500,3000, "
    + "guests,link,12000,12500, web,guests,12000,12500,"
  ports: List<Text> = [flow("web", 500, 25, ticks: 7), flow("mail", 1500, 2)]
  report = """
    Throughput, in bytes
    class      rate  ceiling  mean/tick  peak/tick   sent  borrowed
    link      12500    12500    11312.5      12500  90500         0
      office    500     3000      500.0       1500   3000         0
        mail    500     3000      500.0       1500   3000         0
      guests  12000    12500    10937.5      12500  87500         0
        web   12000    12500    10937.5      12500  87500         0

    Borrowing: none

    Packets, and their queue delays in ticks
    class     offered  sent  drop:full  drop:size  mean  median  p99  max
    link          177   177          0          0   0.2       0    2    5
      office        2     2          0          0   3.5       2    5    5
        mail        2     2          0          0   3.5       2    5    5
      guests      175   175          0          0   0.1       0    1    1
        web       175   175          0          0   0.1       0    1    1

    Starved while an ancestor had tokens to spare: none

    """
  expect_report(classes, ports, report)
}

// ## What parents are owed

test "a parent gets its rate on a busy link, though its child has none" with scenarios {
  classes =
    "link,,12500,12500, office,link,1000,3000, mail,office,0,3000,4 " + "web,link,11500,12500,30"
  ports: List<Text> = [flow("web", 500, 28, ticks: 9), flow("mail", 1500, 1, ticks: 6)]
  report = """
    Throughput, in bytes
    class      rate  ceiling  mean/tick  peak/tick    sent  borrowed
    link      12500    12500    11650.0      12500  116500         0
      office   1000     3000     1000.0       1500    9000         0
        mail      0     3000     1000.0       1500    9000      6000
      web     11500    12500    10750.0      12500  107500         0

    Borrowing
    class  from    bytes
    mail   office   6000

    Packets, and their queue delays in ticks
    class     offered  sent  drop:full  drop:size  mean  median  p99  max
    link          258   221         37          0   0.3       0    2    3
      office        6     6          0          0   2.0       2    3    3
        mail        6     6          0          0   2.0       2    3    3
      web         252   215         37          0   0.3       0    1    1

    Starved while an ancestor had tokens to spare: none

    """
  expect_report(classes, ports, report)
}

test "a class may use the rate of an idle sibling on their parent's due" with scenarios {
  classes = "link,,12500,12500, office,link,1000,3000, voice,office,1000,1000, "
    + "mail,office,0,3000, web,link,11500,12500,30"
  ports: List<Text> = [flow("mail", 1500, 4) + flow("web", 500, 28, ticks: 8)]
  report = """
    Throughput, in bytes
    class       rate  ceiling  mean/tick  peak/tick    sent  borrowed
    link       12500    12500    11388.9      12500  102500         0
      office    1000     3000     1000.0       1500    6000         0
        voice   1000     1000          -          0       0         0
        mail       0     3000     1000.0       1500    6000      3000
      web      11500    12500    10722.2      12500   96500         0

    Borrowing
    class  from    bytes
    mail   office   3000

    Packets, and their queue delays in ticks
    class      offered  sent  drop:full  drop:size  mean  median  p99  max
    link           228   197         31          0   0.3       0    4    5
      office         4     4          0          0   3.0       2    5    5
        voice        0     0          0          0     -       -    -    -
        mail         4     4          0          0   3.0       2    5    5
      web          224   193         31          0   0.3       0    1    1

    Starved while an ancestor had tokens to spare: none

    """
  expect_report(classes, ports, report)
}

test "a packet may go on the due of a higher ancestor, from any port" with scenarios {
  classes = "link,,12500,12500, site,link,1000,6000, office,site,0,6000, mail,office,0,3000, "
    + "web,link,11500,12500,30"
  ports: List<Text> = [flow("web", 500, 28, ticks: 7), flow("mail", 1500, 2), flow("mail", 1500, 1)]
  report = """
    Throughput, in bytes
    class        rate  ceiling  mean/tick  peak/tick   sent  borrowed
    link        12500    12500    11250.0      12500  90000         0
      site       1000     6000      900.0       1500   4500         0
        office      0     6000      900.0       1500   4500         0
          mail      0     3000      900.0       1500   4500      1500
      web       11500    12500    10687.5      12500  85500         0

    Borrowing
    class  from    bytes
    mail   office   1500

    Packets, and their queue delays in ticks
    class       offered  sent  drop:full  drop:size  mean  median  p99  max
    link            199   174         25          0   0.3       0    2    4
      site            3     3          0          0   2.3       2    4    4
        office        3     3          0          0   2.3       2    4    4
          mail        3     3          0          0   2.3       2    4    4
      web           196   171         25          0   0.2       0    1    1

    Starved while an ancestor had tokens to spare: none

    """
  expect_report(classes, ports, report)
}

test "a parent's due never takes the place of its child's" with scenarios {
  classes = "link,,12500,12500, office,link,4500,4500, web,office,3000,4500, "
    + "backup,office,0,4500, guest,link,8000,12500,30"
  ports: List<Text> = [
    flow("web", 1500, 2, ticks: 4),
    flow("backup", 1500, 6),
    flow("guest", 500, 20, ticks: 6),
  ]
  report = """
    Throughput, in bytes
    class        rate  ceiling  mean/tick  peak/tick   sent  borrowed
    link        12500    12500    11071.4      12500  77500         0
      office     4500     4500     4200.0       4500  21000         0
        web      3000     4500     3000.0       3000  12000         0
        backup      0     4500     1800.0       3000   9000      4500
      guest      8000    12500     8071.4      12500  56500         0

    Borrowing
    class   from    bytes
    backup  office   4500

    Packets, and their queue delays in ticks
    class       offered  sent  drop:full  drop:size  mean  median  p99  max
    link            134   127          7          0   0.5       0    4    4
      office         14    14          0          0   1.0       0    4    4
        web           8     8          0          0   0.0       0    0    0
        backup        6     6          0          0   2.3       2    4    4
      guest         120   113          7          0   0.5       0    1    1

    Starved while an ancestor had tokens to spare: none

    """
  expect_report(classes, ports, report)
}

test "a parent with no packet queued beneath it is owed nothing" with scenarios {
  classes = "link,,12500,12500, office,link,1000,6000, mail,office,0,6000, web,link,11500,12500,"
  ports: List<Text> = [
    "0,web,500\n".repeat(25) + "20,web,500\n".repeat(25) + "21,web,500\n".repeat(25),
    "0,mail,1500\n" + "20,mail,1500\n".repeat(2),
  ]
  report = """
    Throughput, in bytes
    class      rate  ceiling  mean/tick  peak/tick   sent  borrowed
    link      12500    12500     1826.1      12500  42000         0
      office   1000     6000      195.7       1500   4500         0
        mail      0     6000      195.7       1500   4500         0
      web     11500    12500     1630.4      12500  37500         0

    Borrowing: none

    Packets, and their queue delays in ticks
    class     offered  sent  drop:full  drop:size  mean  median  p99  max
    link           78    78          0          0   0.1       0    2    2
      office        3     3          0          0   1.3       1    2    2
        mail        3     3          0          0   1.3       1    2    2
      web          75    75          0          0   0.0       0    1    1

    Starved while an ancestor had tokens to spare: none

    """
  expect_report(classes, ports, report)
}

// ## Flags

test "a flag has a row for each ceiling that's in the way" with scenarios {
  classes = "link,,10000,10000, office,link,2000,2000, web,office,1000,1200,"
  ports: List<Text> = [flow("web", 1000, 2) + "0,web,2500\n1,web,1000\n5,web,2500\n6,web,1500\n"]
  report = """
    Throughput, in bytes
    class      rate  ceiling  mean/tick  peak/tick  sent  borrowed
    link      10000    10000     1000.0       1000  3000         0
      office   2000     2000     1000.0       1000  3000         0
        web    1000     1200     1000.0       1000  3000         0

    Borrowing: none

    Packets, and their queue delays in ticks
    class     offered  sent  drop:full  drop:size  mean  median  p99  max
    link            6     3          0          3   0.7       1    1    1
      office        6     3          0          3   0.7       1    1    1
        web         6     3          0          3   0.7       1    1    1

    Starved while an ancestor had tokens to spare
    class  spare at  held by ceiling of  ticks  first tick
    web    link      web                     1           5
    web    link      office                  1           5
    web    office    web                     1           6

    """
  expect_report(classes, ports, report)
}

// ## Equal shares

test "no class gets more than one largest packet ahead of its rival" with scenarios {
  classes = "link,,3800,3800, a,link,0,3800, b,link,0,3800,"
  (a, b) = (flow("a", 1500, 2), flow("b", 800, 3))
  ports = each<List<Text>>([a, b], [b, a], [a + b], [b + a])
  report = """
    Throughput, in bytes
    class  rate  ceiling  mean/tick  peak/tick  sent  borrowed
    link   3800     3800     2700.0       3100  5400         0
      a       0     3800     1500.0       1500  3000         0
      b       0     3800     1200.0       1600  2400         0

    Borrowing: none

    Packets, and their queue delays in ticks
    class  offered  sent  drop:full  drop:size  mean  median  p99  max
    link         5     5          0          0   0.4       0    1    1
      a          2     2          0          0   0.5       0    1    1
      b          3     3          0          0   0.3       0    1    1

    Starved while an ancestor had tokens to spare: none

    """
  expect_report(classes, ports, report)
}

// ## Priorities and weights

test "siblings borrow in proportion to their weights" with scenarios {
  classes = "link,,2000,2000,,, gold,link,0,2000,,,3 bronze,link,0,2000,,,1"
  ports: List<Text> = ["0,gold,1000\n".repeat(8), "0,bronze,1000\n".repeat(8)]
  report = """
    Throughput, in bytes
    class     rate  ceiling  mean/tick  peak/tick   sent  borrowed
    link      2000     2000     2000.0       2000  16000         0
      gold       0     2000     1333.3       2000   8000      6000
      bronze     0     2000     1000.0       2000   8000      6000

    Borrowing
    class   from  bytes
    gold    link   6000
    bronze  link   6000

    Packets, and their queue delays in ticks
    class     offered  sent  drop:full  drop:size  mean  median  p99  max
    link           16    16          0          0   3.5       3    7    7
      gold          8     8          0          0   2.9       3    5    5
      bronze        8     8          0          0   4.1       4    7    7

    Starved while an ancestor had tokens to spare: none

    Priorities and weights
    class     priority  weight  outranked
      gold           0       3          0
      bronze         0       1          0

    """
  expect_report(classes, ports, report, ranked_header)
}

test "a class on two ports gets one share, once any row gives a weight" with scenarios {
  classes = "link,,6000,6000,,, a,link,0,6000,,,1 b,link,0,6000,,,"
  ports: List<Text> = [
    "0,a,1000\n".repeat(6) + "2,a,1000\n".repeat(6),
    "2,a,1000\n".repeat(6),
    "1,b,1000\n".repeat(6) + "2,b,1000\n".repeat(7),
  ]
  report = """
    Throughput, in bytes
    class  rate  ceiling  mean/tick  peak/tick   sent  borrowed
    link   6000     6000     5166.7       6000  31000         0
      a       0     6000     3000.0       6000  18000     12000
      b       0     6000     3250.0       6000  13000      7000

    Borrowing
    class  from  bytes
    a      link  12000
    b      link   7000

    Packets, and their queue delays in ticks
    class  offered  sent  drop:full  drop:size  mean  median  p99  max
    link        31    31          0          0   0.7       0    3    3
      a         18    18          0          0   0.9       0    3    3
      b         13    13          0          0   0.4       0    2    2

    Starved while an ancestor had tokens to spare: none

    Priorities and weights
    class  priority  weight  outranked
      a           0       1          0
      b           0       1          0

    """
  expect_report(classes, ports, report, ranked_header)
}

test "a class on two ports gets two shares, if every priority and weight is blank" with scenarios {
  classes = "link,,6000,6000,,, a,link,0,6000,,, b,link,0,6000,,,"
  ports: List<Text> = [
    "0,a,1000\n".repeat(6) + "2,a,1000\n".repeat(6),
    "2,a,1000\n".repeat(6),
    "1,b,1000\n".repeat(6) + "2,b,1000\n".repeat(7),
  ]
  report = """
    Throughput, in bytes
    class  rate  ceiling  mean/tick  peak/tick   sent  borrowed
    link   6000     6000     5166.7       6000  31000         0
      a       0     6000     3600.0       6000  18000     12000
      b       0     6000     2600.0       6000  13000      7000

    Borrowing
    class  from  bytes
    a      link  12000
    b      link   7000

    Packets, and their queue delays in ticks
    class  offered  sent  drop:full  drop:size  mean  median  p99  max
    link        31    31          0          0   0.7       0    3    3
      a         18    18          0          0   0.7       0    2    2
      b         13    13          0          0   0.7       0    3    3

    Starved while an ancestor had tokens to spare: none

    """
  expect_report(classes, ports, report, ranked_header)
}

test "a better priority borrows first, whatever the weights, and the worse one keeps its due"
    with scenarios {
  classes = "link,,3000,3000,,, backup,link,500,3000,,7,1000 video,link,0,3000,,0,"
  ports: List<Text> = [
    "0,backup,1000\n".repeat(3) + "2,backup,1000\n".repeat(6),
    "1,video,1000\n".repeat(3) + "2,video,1000\n".repeat(10),
  ]
  report = """
    Throughput, in bytes
    class     rate  ceiling  mean/tick  peak/tick   sent  borrowed
    link      3000     3000     2750.0       3000  22000         0
      backup   500     3000     1125.0       3000   9000      2000
      video      0     3000     2166.7       3000  13000     10000

    Borrowing
    class   from  bytes
    backup  link   2000
    video   link  10000

    Packets, and their queue delays in ticks
    class     offered  sent  drop:full  drop:size  mean  median  p99  max
    link           22    22          0          0   1.6       1    5    5
      backup        9     9          0          0   1.9       1    5    5
      video        13    13          0          0   1.4       1    4    4

    Starved while an ancestor had tokens to spare: none

    Priorities and weights
    class     priority  weight  outranked
      backup         7    1000          4
      video          0       1          0

    """
  expect_report(classes, ports, report, ranked_header)
}

test "priority decides who goes on a parent's due, and only among siblings" with scenarios {
  classes = "link,,4000,4000,,, office,link,2000,4000,,, mail,office,0,2000,,2, "
    + "web,office,0,2000,,1, guest,link,2000,4000,,0,"
  ports: List<Text> = [
    "0,mail,1000\n".repeat(2) + "2,mail,1000\n".repeat(4) + "2,guest,1000\n".repeat(11),
    "1,web,1000\n".repeat(2) + "2,web,1000\n".repeat(7),
  ]
  report = """
    Throughput, in bytes
    class     rate  ceiling  mean/tick  peak/tick   sent  borrowed
    link      4000     4000     3250.0       4000  26000         0
      office  2000     4000     1875.0       2000  15000         0
        mail     0     2000      750.0       2000   6000      4000
        web      0     2000     1800.0       2000   9000      7000
      guest   2000     4000     1833.3       2000  11000         0

    Borrowing
    class  from    bytes
    mail   office   4000
    web    office   7000

    Packets, and their queue delays in ticks
    class     offered  sent  drop:full  drop:size  mean  median  p99  max
    link           26    26          0          0   1.9       2    5    5
      office       15    15          0          0   1.7       1    5    5
        mail        6     6          0          0   2.7       3    5    5
        web         9     9          0          0   1.0       1    3    3
      guest        11    11          0          0   2.3       2    5    5

    Starved while an ancestor had tokens to spare: none

    Priorities and weights
    class     priority  weight  outranked
      office         0       1          0
        mail         2       1          3
        web          1       1          0
      guest          0       1          0

    """
  expect_report(classes, ports, report, ranked_header)
}

test "weights apply at each level of the tree" with scenarios {
  classes = "link,,8000,8000,,, office,link,0,8000,,,1 web,office,0,8000,,5,3 "
    + "mail,office,0,8000,,5,1 guest,link,0,8000,,,1"
  ports: List<Text> = [
    "0,web,8000\n".repeat(2) + "4,web,1000\n".repeat(9) + "4,guest,1000\n".repeat(12),
    "2,mail,8000\n" + "3,guest,8000\n" + "4,mail,1000\n".repeat(9),
  ]
  report = """
    Throughput, in bytes
    class     rate  ceiling  mean/tick  peak/tick   sent  borrowed
    link      8000     8000     7750.0       8000  62000         0
      office     0     8000     5250.0       8000  42000     18000
        web      0     8000     3125.0       8000  25000     17000
        mail     0     8000     2833.3       8000  17000      9000
      guest      0     8000     5000.0       8000  20000     12000

    Borrowing
    class   from    bytes
    office  link    18000
    web     office   8000
    web     link     9000
    mail    link     9000
    guest   link    12000

    Packets, and their queue delays in ticks
    class     offered  sent  drop:full  drop:size  mean  median  p99  max
    link           34    34          0          0   1.3       1    3    3
      office       21    21          0          0   1.5       1    3    3
        web        11    11          0          0   1.5       1    3    3
        mail       10    10          0          0   1.5       1    3    3
      guest        13    13          0          0   0.9       1    2    2

    Starved while an ancestor had tokens to spare: none

    Priorities and weights
    class     priority  weight  outranked
      office         0       1          0
        web          5       3          0
        mail         5       1          0
      guest          0       1          0

    """
  expect_report(classes, ports, report, ranked_header)
}

test "only what a class borrows comes off its credit" with scenarios {
  classes = "link,,3000,3000,,, big,link,1000,3000,,,1 small,link,0,3000,,,1"
  ports: List<Text> = [
    "0,big,3000\n" + "2,big,1500\n".repeat(6),
    "1,small,3000\n" + "2,small,500\n".repeat(12),
  ]
  report = """
    Throughput, in bytes
    class    rate  ceiling  mean/tick  peak/tick   sent  borrowed
    link     3000     3000     3000.0       3000  21000         0
      big    1000     3000     2000.0       3000  12000      3000
      small     0     3000     1500.0       3000   9000      6000

    Borrowing
    class  from  bytes
    big    link   3000
    small  link   6000

    Packets, and their queue delays in ticks
    class    offered  sent  drop:full  drop:size  mean  median  p99  max
    link          20    20          0          0   2.2       2    4    4
      big          7     7          0          0   1.1       1    3    3
      small       13    13          0          0   2.8       3    4    4

    Starved while an ancestor had tokens to spare: none

    Priorities and weights
    class    priority  weight  outranked
      big           0       1          0
      small         0       1          0

    """
  expect_report(classes, ports, report, ranked_header)
}

test "a weight on the root is a mistake in the plan" with scenarios {
  with_tool(() => {
    write_file("ranked.csv", "{ranked_header}\nlink,,1000,1000,,,2\nweb,link,500,1000,,1,3\n")
    expect run_command("ranked.csv a.csv") == CommandResult {
      exit_code: 1,
      stderr: "linkshare: ranked.csv: line 2: the root can't have a weight\n",
    }
  })
}

// ## The limit on credit

test "a heavier class borrows more, though a light sibling's small packets run up the gains"
    with scenarios {
  classes = "link,,12500,12500,,, gold,link,0,12500,9,,80 silver,link,0,12500,9,,19 "
    + "bronze,link,0,1000,5,,1"
  ports: List<Text> = [
    flow("gold", 1500, 9, ticks: 50)
      + flow("silver", 1500, 9, ticks: 50)
      + flow("bronze", 100, 5, ticks: 50),
  ]
  report = """
    Throughput, in bytes
    class      rate  ceiling  mean/tick  peak/tick    sent  borrowed
    link      12500    12500    12307.7      12500  640000         0
      gold        0    12500     9411.8      10500  480000    467500
      silver      0    12500     2596.2       9000  135000    122500
      bronze      0     1000      500.0        500   25000     24000

    Borrowing
    class   from   bytes
    gold    link  467500
    silver  link  122500
    bronze  link   24000

    Packets, and their queue delays in ticks
    class     offered  sent  drop:full  drop:size  mean  median  p99  max
    link         1150   660        490          0   0.8       0    5    5
      gold        450   320        130          0   0.4       0    1    2
      silver      450    90        360          0   4.1       5    5    5
      bronze      250   250          0          0   0.0       0    0    0

    Starved while an ancestor had tokens to spare: none

    Priorities and weights
    class     priority  weight  outranked
      gold           0      80          0
      silver         0      19          0
      bronze         0       1          0

    """
  expect_report(classes, ports, report, ranked_header)
}

test "two classes on different ports share by weight what a sibling's small packets leave"
    with scenarios {
  classes =
    "link,,2500,2500,,, gold,link,0,2500,2,,7 silver,link,0,2500,2,,3 bronze,link,0,2500,2,,1"
  ports: List<Text> = [
    flow("gold", 1500, 2, ticks: 30) + flow("bronze", 500, 2, ticks: 30),
    flow("silver", 1500, 2, ticks: 30),
  ]
  report = """
    Throughput, in bytes
    class     rate  ceiling  mean/tick  peak/tick   sent  borrowed
    link      2500     2500     2409.1       2500  79500         0
      gold       0     2500     1016.1       1500  31500     29000
      silver     0     2500      545.5       1500  18000     15500
      bronze     0     2500     1000.0       1000  30000     27500

    Borrowing
    class   from  bytes
    gold    link  29000
    silver  link  15500
    bronze  link  27500

    Packets, and their queue delays in ticks
    class     offered  sent  drop:full  drop:size  mean  median  p99  max
    link          180    93         87          0   1.0       0    6    6
      gold         60    21         39          0   1.9       2    3    3
      silver       60    12         48          0   4.4       5    6    6
      bronze       60    60          0          0   0.0       0    0    0

    Starved while an ancestor had tokens to spare: none

    Priorities and weights
    class     priority  weight  outranked
      gold           0       7          0
      silver         0       3          0
      bronze         0       1          0

    """
  expect_report(classes, ports, report, ranked_header)
}

test "two parents share by weight what a sibling's small packets leave" with scenarios {
  classes = "link,,5000,5000,,, office,link,0,5000,,,53 web,office,0,5000,4,, "
    + "lab,link,0,5000,,,13 sync,lab,0,5000,4,, chat,link,0,500,2,,1"
  ports: List<Text> = [
    flow("web", 1500, 4, ticks: 25) + flow("chat", 250, 2, ticks: 25),
    flow("sync", 1500, 4, ticks: 25),
  ]
  report = """
    Throughput, in bytes
    class     rate  ceiling  mean/tick  peak/tick    sent  borrowed
    link      5000     5000     4907.4       5000  132500         0
      office     0     5000     3288.5       4500   85500     75500
        web      0     5000     3288.5       4500   85500     80500
      lab        0     5000     1277.8       3000   34500     24500
        sync     0     5000     1277.8       3000   34500     29500
      chat       0      500      500.0        500   12500     12000

    Borrowing
    class   from    bytes
    office  link    75500
    web     office   5000
    web     link    75500
    lab     link    24500
    sync    lab      5000
    sync    link    24500
    chat    link    12000

    Packets, and their queue delays in ticks
    class     offered  sent  drop:full  drop:size  mean  median  p99  max
    link          250   130        120          0   1.0       0    6    6
      office      100    57         43          0   0.8       1    2    2
        web       100    57         43          0   0.8       1    2    2
      lab         100    23         77          0   3.6       4    6    6
        sync      100    23         77          0   3.6       4    6    6
      chat         50    50          0          0   0.0       0    0    0

    Starved while an ancestor had tokens to spare: none

    Priorities and weights
    class     priority  weight  outranked
      office         0      53          0
        web          0       1          0
      lab            0      13          0
        sync         0       1          0
      chat           0       1          0

    """
  expect_report(classes, ports, report, ranked_header)
}

test "a class gets no more than its share, though its weight is tiny beside its rival's"
    with scenarios {
  classes = "link,,5000,5000,,, gold,link,0,5000,4,,97 bulk,link,0,5000,4,,2 chat,link,0,500,2,,1"
  ports: List<Text> = [
    flow("gold", 1500, 4, ticks: 31)
      + flow("bulk", 1500, 4, ticks: 31)
      + flow("chat", 250, 2, ticks: 31),
  ]
  report = """
    Throughput, in bytes
    class   rate  ceiling  mean/tick  peak/tick    sent  borrowed
    link    5000     5000     4924.2       5000  162500         0
      gold     0     5000     4171.9       4500  133500    128500
      bulk     0     5000      409.1       3000   13500      8500
      chat     0      500      500.0        500   15500     15000

    Borrowing
    class  from   bytes
    gold   link  128500
    bulk   link    8500
    chat   link   15000

    Packets, and their queue delays in ticks
    class   offered  sent  drop:full  drop:size  mean  median  p99  max
    link        310   160        150          0   1.0       0   29   29
      gold      124    89         35          0   0.4       0    2    2
      bulk      124     9        115          0  13.3      12   29   29
      chat       62    62          0          0   0.0       0    0    0

    Starved while an ancestor had tokens to spare: none

    Priorities and weights
    class   priority  weight  outranked
      gold         0      97          0
      bulk         0       2          0
      chat         0       1          0

    """
  expect_report(classes, ports, report, ranked_header)
}

test "a class that its ceiling held back has a limited head start over one that comes late"
    with scenarios {
  classes = "link,,4000,4000,,, held,link,0,3000,4,,7 bulk,link,0,3000,2,,1 "
    + "late,link,0,3000,4,,11 night,link,0,4000,1,3,1000"
  ports: List<Text> = [
    flow("held", 1000, 4, ticks: 27)
      + flow("bulk", 1000, 2, ticks: 27)
      + flow("late", 1000, 4, ticks: 9, from: 18),
  ]
  report = """
    Throughput, in bytes
    class    rate  ceiling  mean/tick  peak/tick    sent  borrowed
    link     4000     4000     3931.0       4000  114000         0
      held      0     3000     2428.6       3000   68000     65000
      bulk      0     3000      793.1       2000   23000     20000
      late      0     3000     2300.0       3000   23000     20000
      night     0     4000          -          0       0         0

    Borrowing
    class  from  bytes
    held   link  65000
    bulk   link  20000
    late   link  20000

    Packets, and their queue delays in ticks
    class    offered  sent  drop:full  drop:size  mean  median  p99  max
    link         198   114         84          0   0.8       1    6   10
      held       108    68         40          0   0.6       1    2    2
      bulk        54    23         31          0   1.5       1   10   10
      late        36    23         13          0   0.7       1    1    1
      night        0     0          0          0     -       -    -    -

    Starved while an ancestor had tokens to spare: none

    Priorities and weights
    class    priority  weight  outranked
      held          0       7          0
      bulk          0       1          0
      late          0      11          0
      night         3    1000          0

    """
  expect_report(classes, ports, report, ranked_header)
}

test "the mark starts from all the siblings, and only those that are backlogged raise it"
    with scenarios {
  classes = "link,,5000,5000,,, gold,link,0,5000,20,,101 silver,link,0,9000,4,,47 "
    + "chat,link,0,500,2,,1 once,link,0,1500,2,,1"
  ports: List<Text> = [
    flow("silver", 1500, 4, ticks: 24)
      + flow("chat", 250, 2, ticks: 24)
      + flow("once", 1500, 2)
      + flow("gold", 1500, 2, ticks: 14, from: 10),
  ]
  report = """
    Throughput, in bytes
    class     rate  ceiling  mean/tick  peak/tick    sent  borrowed
    link      5000     5000     4846.2       5000  126000         0
      gold       0     5000     2800.0       4500   42000     37000
      silver     0     9000     2653.8       4500   69000     64000
      chat       0      500      500.0        500   12000     11500
      once       0     1500     1500.0       1500    3000      1500

    Borrowing
    class   from  bytes
    gold    link  37000
    silver  link  64000
    chat    link  11500
    once    link   1500

    Packets, and their queue delays in ticks
    class     offered  sent  drop:full  drop:size  mean  median  p99  max
    link          174   124         50          0   0.5       0    3    4
      gold         28    28          0          0   0.4       0    1    1
      silver       96    46         50          0   1.2       1    4    4
      chat         48    48          0          0   0.0       0    0    0
      once          2     2          0          0   0.5       0    1    1

    Starved while an ancestor had tokens to spare: none

    Priorities and weights
    class     priority  weight  outranked
      gold           0     101          0
      silver         0      47          0
      chat           0       1          0
      once           0       1          0

    """
  expect_report(classes, ports, report, ranked_header)
}

// ## Ceilings that are above an ancestor's

test "a ceiling that means no limit doesn't get round a priority" with scenarios {
  classes = "link,,12500,12500,,, video,link,0,12500,10,0, backup,link,0,1000000000,10,7,"
  ports: List<Text> = [flow("video", 1250, 10, ticks: 10) + flow("backup", 1250, 10, ticks: 10)]
  report = """
    Throughput, in bytes
    class      rate     ceiling  mean/tick  peak/tick    sent  borrowed
    link      12500       12500    12500.0      12500  137500         0
      video       0       12500    11250.0      12500  112500    100000
      backup      0  1000000000     2272.7      12500   25000     12500

    Borrowing
    class   from   bytes
    video   link  100000
    backup  link   12500

    Packets, and their queue delays in ticks
    class     offered  sent  drop:full  drop:size  mean  median  p99  max
    link          200   110         90          0   0.9       0    9    9
      video       100    90         10          0   0.1       0    1    1
      backup      100    20         80          0   4.5       1    9    9

    Starved while an ancestor had tokens to spare: none

    Priorities and weights
    class     priority  weight  outranked
      video          0       1          0
      backup         7       1          8

    """
  expect_report(classes, ports, report, ranked_header)
}

test "a ceiling that means no limit doesn't get round the root's rate" with scenarios {
  classes = "link,,1250,5000, office,link,500,1000000000, backup,office,0,1000000000,6"
  ports: List<Text> = [flow("backup", 1250, 4, ticks: 12)]
  report = """
    Throughput, in bytes
    class       rate     ceiling  mean/tick  peak/tick   sent  borrowed
    link        1250        5000     1985.3       5000  33750         0
      office     500  1000000000     1985.3       5000  33750     15750
        backup     0  1000000000     1985.3       5000  33750     28750

    Borrowing
    class   from    bytes
    office  link    15750
    backup  office  13000
    backup  link    15750

    Packets, and their queue delays in ticks
    class       offered  sent  drop:full  drop:size  mean  median  p99  max
    link             48    27         21          0   1.9       0    5    5
      office         48    27         21          0   1.9       0    5    5
        backup       48    27         21          0   1.9       0    5    5

    Starved while an ancestor had tokens to spare: none

    """
  expect_report(classes, ports, report)
}

// ## Waiting for a turn

test "weights hold, though the lighter class's own tokens let it go sooner" with scenarios {
  classes = "link,,12000,15000,,, gold,link,4750,15000,10,,8 bronze,link,4750,15000,10,,1"
  ports: List<Text> = [flow("gold", 1500, 8, ticks: 31) + flow("bronze", 1500, 8, ticks: 31)]
  report = """
    Throughput, in bytes
    class      rate  ceiling  mean/tick  peak/tick    sent  borrowed
    link      12000    15000    13090.9      15000  432000         0
      gold     4750    15000     7545.5      10500  249000     80500
      bronze   4750    15000     5545.5       7500  183000     11250

    Borrowing
    class   from  bytes
    gold    link  80500
    bronze  link  11250

    Packets, and their queue delays in ticks
    class     offered  sent  drop:full  drop:size  mean  median  p99  max
    link          496   288        208          0   1.2       1    2    2
      gold        248   166         82          0   0.9       1    2    2
      bronze      248   122        126          0   1.6       2    2    2

    Starved while an ancestor had tokens to spare: none

    Priorities and weights
    class     priority  weight  outranked
      gold           0       8          0
      bronze         0       1          0

    """
  expect_report(classes, ports, report, ranked_header)
}

test "priorities hold, though the worse class's own tokens let it go sooner" with scenarios {
  classes = "link,,12000,15000,,, gold,link,4750,15000,10,0, bronze,link,4750,15000,10,7,"
  ports: List<Text> = [flow("gold", 1500, 8, ticks: 20) + flow("bronze", 1500, 8, ticks: 20)]
  report = """
    Throughput, in bytes
    class      rate  ceiling  mean/tick  peak/tick    sent  borrowed
    link      12000    15000    13568.2      15000  298500         0
      gold     4750    15000     8500.0      10500  178500     63750
      bronze   4750    15000     5454.5       7500  120000       750

    Borrowing
    class   from  bytes
    gold    link  63750
    bronze  link    750

    Packets, and their queue delays in ticks
    class     offered  sent  drop:full  drop:size  mean  median  p99  max
    link          320   199        121          0   1.1       1    3    3
      gold        160   119         41          0   0.7       1    2    2
      bronze      160    80         80          0   1.6       2    3    3

    Starved while an ancestor had tokens to spare: none

    Priorities and weights
    class     priority  weight  outranked
      gold           0       1          0
      bronze         7       1         15

    """
  expect_report(classes, ports, report, ranked_header)
}

test "weights hold, though the lighter class could go on a nearer lender's tokens" with scenarios {
  classes = "link,,12500,12500,,, office,link,6000,8000,,, gold,office,2000,8000,10,,8 "
    + "bronze,office,2000,8000,10,,1"
  ports: List<Text> = [
    flow("gold", 1500, 6, ticks: 31) + flow("bronze", 1500, 6, ticks: 28, from: 3),
  ]
  report = """
    Throughput, in bytes
    class        rate  ceiling  mean/tick  peak/tick    sent  borrowed
    link        12500    12500     7500.0       7500  255000         0
      office     6000     8000     7500.0       7500  255000     32500
        gold     2000     8000     5090.9       7500  168000     94000
        bronze   2000     8000     2806.5       7500   87000     17000

    Borrowing
    class   from    bytes
    office  link    32500
    gold    office  68000
    gold    link    26000
    bronze  office  10500
    bronze  link     6500

    Packets, and their queue delays in ticks
    class       offered  sent  drop:full  drop:size  mean  median  p99  max
    link            354   170        184          0   2.6       2    6    6
      office        354   170        184          0   2.6       2    6    6
        gold        186   112         74          0   1.8       2    3    3
        bronze      168    58        110          0   4.1       5    6    6

    Starved while an ancestor had tokens to spare: none

    Priorities and weights
    class       priority  weight  outranked
      office           0       1          0
        gold           0       8          0
        bronze         0       1          0

    """
  expect_report(classes, ports, report, ranked_header)
}

test "small packets don't take their parent's due from a better priority's large one"
    with scenarios {
  classes = "link,,12500,12500,,, office,link,1000,2000,,, video,office,0,2000,4,0, "
    + "backup,office,0,2000,40,7,"
  ports: List<Text> = [
    flow("video", 1500, 1, ticks: 19) + flow("backup", 100, 30, ticks: 18, from: 1),
  ]
  report = """
    Throughput, in bytes
    class        rate  ceiling  mean/tick  peak/tick   sent  borrowed
    link        12500    12500     1931.8       2000  42500         0
      office     1000     2000     1931.8       2000  42500     16500
        video       0     2000     1425.0       1500  28500     26500
        backup      0     2000      666.7       2000  14000     12000

    Borrowing
    class   from    bytes
    office  link    16500
    video   office  19000
    video   link     7500
    backup  office   3000
    backup  link     9000

    Packets, and their queue delays in ticks
    class       offered  sent  drop:full  drop:size  mean  median  p99  max
    link            559   159        400          0   4.2       5    7    7
      office        559   159        400          0   4.2       5    7    7
        video        19    19          0          0   0.9       1    1    1
        backup      540   140        400          0   4.6       5    7    7

    Starved while an ancestor had tokens to spare
    class  spare at  held by ceiling of  ticks  first tick
    video  link      office                  1           1

    Priorities and weights
    class       priority  weight  outranked
      office           0       1          0
        video          0       1          0
        backup         7       1          0

    """
  expect_report(classes, ports, report, ranked_header)
}

test "a lender's tokens are kept for the better priority, and the worse one keeps its rate"
    with scenarios {
  classes = "link,,1000,3000,,, video,link,0,1500,2,0, bulk,link,200,3000,30,7,"
  ports: List<Text> = [
    flow("video", 1500, 2, ticks: 17) + flow("bulk", 100, 15, ticks: 16, from: 1),
  ]
  report = """
    Throughput, in bytes
    class    rate  ceiling  mean/tick  peak/tick   sent  borrowed
    link     1000     3000     1304.5       3000  28700         0
      video     0     1500      900.0       1500  18000     16500
      bulk    200     3000      509.5       1500  10700      3500

    Borrowing
    class  from  bytes
    video  link  16500
    bulk   link   3500

    Packets, and their queue delays in ticks
    class    offered  sent  drop:full  drop:size  mean  median  p99  max
    link         274   119        155          0   3.7       3   11   11
      video       34    12         22          0   2.2       3    3    3
      bulk       240   107        133          0   3.9       2   11   11

    Starved while an ancestor had tokens to spare: none

    Priorities and weights
    class    priority  weight  outranked
      video         0       1          0
      bulk          7       1          0

    """
  expect_report(classes, ports, report, ranked_header)
}

test "a long wait behind a better priority takes no time, and raises no flag" with scenarios {
  classes = "link,,1,1000000,,, big,link,0,1000000,,0, small,link,0,100,,7,"
  ports: List<Text> = [flow("big", 1000000, 300) + flow("small", 100, 3, from: 5)]
  report = """
    Throughput, in bytes
    class    rate  ceiling  mean/tick  peak/tick       sent   borrowed
    link        1  1000000        1.0    1000000  300000300          0
      big       0  1000000        1.0    1000000  300000000  299000000
      small     0      100        0.0        100        300        200

    Borrowing
    class  from      bytes
    big    link  299000000
    small  link        200

    Packets, and their queue delays in ticks
    class    offered  sent  drop:full  drop:size         mean     median        p99        max
    link         303   303          0          0  149000001.0  149000000  297000000  298000195
      big        300   300          0          0  148503333.3  148000000  295000000  298000000
      small        3     3          0          0  198666763.3  298000095  298000195  298000195

    Starved while an ancestor had tokens to spare: none

    Priorities and weights
    class    priority  weight  outranked
      big           0       1          0
      small         7       1        298

    """
  expect_report(classes, ports, report, ranked_header)
}

test "a team whose wait ends after its site's due was used goes after the other dues"
    with scenarios {
  classes = "link,,3000,3000,,, voice,link,1000,1000,,, site,link,2000,3000,,, "
    + "team,site,1000,3000,,1, video,team,0,3000,,0, backup,team,0,3000,,1, mail,site,0,3000,,0,"
  ports: List<Text> = [
    flow("voice", 200, 5),
    flow("video", 1500, 1) + flow("backup", 200, 5),
    flow("mail", 1500, 1),
  ]
  report = """
    Throughput, in bytes
    class         rate  ceiling  mean/tick  peak/tick  sent  borrowed
    link          3000     3000     2500.0       2900  5000         0
      voice       1000     1000     1000.0       1000  1000         0
      site        2000     3000     2000.0       2100  4000         0
        team      1000     3000     1250.0       2100  2500         0
          video      0     3000      750.0       1500  1500         0
          backup     0     3000      500.0        600  1000         0
        mail         0     3000     1500.0       1500  1500         0

    Borrowing: none

    Packets, and their queue delays in ticks
    class         offered  sent  drop:full  drop:size  mean  median  p99  max
    link               12    12          0          0   0.3       0    1    1
      voice             5     5          0          0   0.0       0    0    0
      site              7     7          0          0   0.6       1    1    1
        team            6     6          0          0   0.7       1    1    1
          video         1     1          0          0   1.0       1    1    1
          backup        5     5          0          0   0.6       1    1    1
        mail            1     1          0          0   0.0       0    0    0

    Starved while an ancestor had tokens to spare: none

    Priorities and weights
    class         priority  weight  outranked
      voice              0       1          0
      site               0       1          0
        team             1       1          1
          video          0       1          0
          backup         1       1          0
        mail             0       1          0

    """
  expect_report(classes, ports, report, ranked_header)
}

test "a wait ends within a tick, once another class leaves no room for the awaited packet"
    with scenarios {
  classes = "link,,5000,5000,,, office,link,1500,5000,,, video,office,0,3000,,0, "
    + "backup,office,0,1500,,1, guest,link,0,5000,,,"
  ports: List<Text> = [
    "0,video,3000\n1,backup,1500\n2,video,3000\n" + flow("backup", 500, 4, from: 2),
    flow("guest", 500, 10, from: 2),
  ]
  report = """
    Throughput, in bytes
    class       rate  ceiling  mean/tick  peak/tick   sent  borrowed
    link        5000     5000     3625.0       5000  14500         0
      office    1500     5000     2375.0       3500   9500         0
        video      0     3000     1500.0       3000   6000      3000
        backup     0     1500     1166.7       1500   3500      2000
      guest        0     5000     2500.0       3500   5000         0

    Borrowing
    class   from    bytes
    video   office   3000
    backup  office   2000

    Packets, and their queue delays in ticks
    class       offered  sent  drop:full  drop:size  mean  median  p99  max
    link             17    17          0          0   0.3       0    1    1
      office          7     7          0          0   0.3       0    1    1
        video         2     2          0          0   0.5       0    1    1
        backup        5     5          0          0   0.2       0    1    1
      guest          10    10          0          0   0.3       0    1    1

    Starved while an ancestor had tokens to spare: none

    Priorities and weights
    class       priority  weight  outranked
      office           0       1          0
        video          0       1          0
        backup         1       1          0
      guest            0       1          0

    """
  expect_report(classes, ports, report, ranked_header)
}

test "a lender doesn't wait while it can pay for one of the classes that tie" with scenarios {
  classes = "link,,1000,3000,,, a,link,0,1500,,0, b,link,0,1000,,0, bulk,link,0,3000,,1,"
  ports: List<Text> = [
    "0,a,1500\n0,b,1000\n1,bulk,3000\n2,bulk,3000\n3,bulk,2000\n4,a,1500\n4,b,500\n4,b,500\n",
  ]
  report = """
    Throughput, in bytes
    class   rate  ceiling  mean/tick  peak/tick   sent  borrowed
    link    1000     3000     1857.1       3000  13000         0
      a        0     1500      500.0       1500   3000      1500
      b        0     1000      285.7       1000   2000      1000
      bulk     0     3000     2666.7       3000   8000      5000

    Borrowing
    class  from  bytes
    a      link   1500
    b      link   1000
    bulk   link   5000

    Packets, and their queue delays in ticks
    class   offered  sent  drop:full  drop:size  mean  median  p99  max
    link          8     8          0          0   0.4       0    2    2
      a           2     2          0          0   0.5       0    1    1
      b           3     3          0          0   0.7       0    2    2
      bulk        3     3          0          0   0.0       0    0    0

    Starved while an ancestor had tokens to spare: none

    Priorities and weights
    class   priority  weight  outranked
      a            0       1          0
      b            0       1          0
      bulk         1       1          0

    """
  expect_report(classes, ports, report, ranked_header)
}

// ## Cutting packets

test "a packet that's above its ceiling goes in pieces, over several ticks" with scenarios {
  classes = "link,,12500,12500, voice,link,1000,1000, backup,link,3000,9000,"
  ports: List<Text> = ["0,backup,64240\n0,voice,200\n1,voice,200\n"]
  report = """
    Throughput, in bytes
    class      rate  ceiling  mean/tick  peak/tick   sent  borrowed
    link      12500    12500     8080.0       9200  64640         0
      voice    1000     1000      200.0        200    400         0
      backup   3000     9000     8030.0       9000  64240     33000

    Borrowing
    class   from  bytes
    backup  link  33000

    Packets, and their queue delays in ticks
    class     offered  sent  drop:full  drop:size  mean  median  p99  max
    link            3     3          0          0   2.3       0    7    7
      voice         2     2          0          0   0.0       0    0    0
      backup        1     1          0          0   7.0       7    7    7

    Starved while an ancestor had tokens to spare: none

    """
  expect_report(classes, ports, report, options: "--mtu 1500")
}

test "only a packet that's above the MTU is cut, and its last piece has what's left"
    with scenarios {
  classes = "link,,12500,12500, web,link,3000,3000,"
  ports: List<Text> = ["0,web,1500\n0,web,1501\n0,web,4500\n1,web,100\n2,web,199\n"]
  report = """
    Throughput, in bytes
    class   rate  ceiling  mean/tick  peak/tick  sent  borrowed
    link   12500    12500     1950.0       3000  7800         0
      web   3000     3000     1950.0       3000  7800         0

    Borrowing: none

    Packets, and their queue delays in ticks
    class  offered  sent  drop:full  drop:size  mean  median  p99  max
    link         5     5          0          0   1.2       1    2    2
      web        5     5          0          0   1.2       1    2    2

    Starved while an ancestor had tokens to spare
    class  spare at  held by ceiling of  ticks  first tick
    web    link      web                     1           1

    """
  expect_report(classes, ports, report, options: "--mtu 1500")
}

test "each piece takes a place in its queue" with scenarios {
  classes = "link,,12500,12500, web,link,1500,1500,3"
  ports: List<Text> = ["0,web,4500\n0,web,6000\n0,web,200\n", "5,web,3000\n"]
  report = """
    Throughput, in bytes
    class   rate  ceiling  mean/tick  peak/tick  sent  borrowed
    link   12500    12500     1071.4       1500  7500         0
      web   1500     1500     1071.4       1500  7500         0

    Borrowing: none

    Packets, and their queue delays in ticks
    class  offered  sent  drop:full  drop:size  mean  median  p99  max
    link         4     2          2          0   1.5       1    2    2
      web        4     2          2          0   1.5       1    2    2

    Starved while an ancestor had tokens to spare: none

    """
  expect_report(classes, ports, report, options: "--mtu 1500")
}

test "pieces that are above a ceiling are dropped, and their packet counts once" with scenarios {
  classes = "link,,12500,12500, slow,link,500,1000, web,link,2000,2000,"
  ports: List<Text> = ["0,slow,4500\n0,slow,400\n0,web,4000\n2,slow,3000\n"]
  report = """
    Throughput, in bytes
    class    rate  ceiling  mean/tick  peak/tick  sent  borrowed
    link    12500    12500     1466.7       1900  4400         0
      slow    500     1000      400.0        400   400         0
      web    2000     2000     1333.3       1500  4000         0

    Borrowing: none

    Packets, and their queue delays in ticks
    class   offered  sent  drop:full  drop:size  mean  median  p99  max
    link          4     2          0          2   1.0       0    2    2
      slow        3     1          0          2   0.0       0    0    0
      web         1     1          0          0   2.0       2    2    2

    Starved while an ancestor had tokens to spare
    class  spare at  held by ceiling of  ticks  first tick
    slow   link      slow                    2           0
    web    link      web                     2           0

    """
  expect_report(classes, ports, report, options: "--mtu 1500")
}

test "siblings borrow for their pieces by weight" with scenarios {
  classes = "link,,4000,4000,,, gold,link,0,4000,,,3 bronze,link,0,4000,,,1"
  ports: List<Text> = ["0,gold,16000\n0,gold,12000\n", "0,bronze,16000\n"]
  report = """
    Throughput, in bytes
    class     rate  ceiling  mean/tick  peak/tick   sent  borrowed
    link      4000     4000     4000.0       4000  44000         0
      gold       0     4000     2800.0       3000  28000     24000
      bronze     0     4000     1454.5       4000  16000     12000

    Borrowing
    class   from  bytes
    gold    link  24000
    bronze  link  12000

    Packets, and their queue delays in ticks
    class     offered  sent  drop:full  drop:size  mean  median  p99  max
    link            3     3          0          0   8.0       9   10   10
      gold          2     2          0          0   7.0       5    9    9
      bronze        1     1          0          0  10.0      10   10   10

    Starved while an ancestor had tokens to spare: none

    Priorities and weights
    class     priority  weight  outranked
      gold           0       3          0
      bronze         0       1          0

    """
  expect_report(classes, ports, report, ranked_header, options: "--mtu 1000")
}

test "the largest MTU cuts nothing" with scenarios {
  classes = "link,,12500,12500, web,link,1000,3000,2"
  ports: List<Text> = ["0,web,1500\n0,web,1500\n0,web,1500\n1,web,9000\n1,web,700\n"]
  report = """
    Throughput, in bytes
    class   rate  ceiling  mean/tick  peak/tick  sent  borrowed
    link   12500    12500     1850.0       3000  3700         0
      web   1000     3000     1850.0       3000  3700         0

    Borrowing: none

    Packets, and their queue delays in ticks
    class  offered  sent  drop:full  drop:size  mean  median  p99  max
    link         5     3          1          1   0.0       0    0    0
      web        5     3          1          1   0.0       0    0    0

    Starved while an ancestor had tokens to spare: none

    """
  expect_report(classes, ports, report, options: "--mtu 1000000")
}

// Short's queue only takes two of the four pieces. Only the last pieces of slow's fit its ceiling,
// and the second of those finds the queue full.
test "a packet that loses any piece counts as dropped, though its other pieces are sent"
    with scenarios {
  classes = "link,,12500,12500, short,link,1500,1500,2 slow,link,1000,1000,1"
  ports: List<Text> = ["0,short,6000\n0,slow,1900\n0,slow,1800\n"]
  report = """
    Throughput, in bytes
    class     rate  ceiling  mean/tick  peak/tick  sent  borrowed
    link     12500    12500     1700.0       1900  3400         0
      short   1500     1500     1500.0       1500  3000         0
      slow    1000     1000      400.0        400   400         0

    Borrowing: none

    Packets, and their queue delays in ticks
    class    offered  sent  drop:full  drop:size  mean  median  p99  max
    link           3     0          1          2     -       -    -    -
      short        1     0          1          0     -       -    -    -
      slow         2     0          0          2     -       -    -    -

    Starved while an ancestor had tokens to spare
    class  spare at  held by ceiling of  ticks  first tick
    slow   link      slow                    1           0

    """
  expect_report(classes, ports, report, options: "--mtu 1500")
}

test "a ceiling that only the last pieces fit drops every packet, and raises no flag"
    with scenarios {
  classes = "link,,12500,12500, backup,link,0,1400,"
  ports: List<Text> = [flow("backup", 64_240, 1, ticks: 3)]
  report = """
    Throughput, in bytes
    class      rate  ceiling  mean/tick  peak/tick  sent  borrowed
    link      12500    12500     1240.0       1240  3720         0
      backup      0     1400     1240.0       1240  3720      2320

    Borrowing
    class   from  bytes
    backup  link   2320

    Packets, and their queue delays in ticks
    class     offered  sent  drop:full  drop:size  mean  median  p99  max
    link            3     0          0          3     -       -    -    -
      backup        3     0          0          3     -       -    -    -

    Starved while an ancestor had tokens to spare: none

    """
  expect_report(classes, ports, report, options: "--mtu 1500")
}

test "an MTU has to be a whole number from 1 to 1000000" with scenarios {
  with_tool(() => {
    for mtu in ["0", "1000001", "-1", "1.5", "1e3", "large", "99999999999999999999"] {
      result = run_command("--mtu {mtu} plan.csv a.csv")
      expect result.exit_code == 2 and result.stdout.is_empty() and result.stderr.contains("mtu")
    }

    expect run_command("--mtu 1 plan.csv a.csv").exit_code == 0
    expect run_command("--help").stdout.contains("--mtu N")
  })
}
