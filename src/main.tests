// These tests run the real main on a simulated machine.
import server/scenarios { CommandResult, run_command, start_command }

const plan_file = """
  class,parent,rate,ceiling,queue
  link,,100,100,
  office,link,20,40,
  web,office,10,40,5
  idle,link,50,100,
  """

fn with_tool(scene: fn()) {
  files: List<(Str, Str)> = [
    ("plan.csv", plan_file),
    ("a.csv", "tick,class,bytes\n" + "3,web,40\n".repeat(6)),
    ("b.csv", "tick,class,bytes\n9,web,41\n"),
    ("empty.csv", "tick,class,bytes\n"),
    ("bad.csv", "tick,class,bytes\n0,web,1\n0,video,1\n"),
  ]
  scenarios.run(main, autostart: false, files: files.map(x => (x.0, x.1.bytes)), scene)
}

// Web sends one packet in each of five ticks. It has 50 + 4 * 10 tokens of its own, the office has
// 60 + 3 * 10, as it's still full in the second tick, and the link pays the last 20.
test "a report that was worked out by hand" with scenarios {
  report = """
    Throughput, in bytes
    class     rate  ceiling  mean/tick  peak/tick  sent  borrowed
    link       100      100       40.0         40   200         0
      office    20       40       40.0         40   200        20
        web     10       40       40.0         40   200       110
      idle      50      100          -          0     0         0

    Borrowing
    class   from    bytes
    office  link       20
    web     office     90
    web     link       20

    Packets, and their queue delays in ticks
    class     offered  sent  drop:full  drop:size  mean  median  p99  max
    link            7     5          1          1   2.0       2    4    4
      office        7     5          1          1   2.0       2    4    4
        web         7     5          1          1   2.0       2    4    4
      idle          0     0          0          0     -       -    -    -

    Starved while an ancestor had tokens to spare
    class  spare at  held by ceiling of  ticks  first tick
    web    link      office                  1           9

    """
  with_tool(() => {
    expect run_command("plan.csv a.csv b.csv") == CommandResult { stdout: report }
    expect run_command("plan.csv a.csv b.csv --repeatable") == CommandResult { stdout: report }
  })
}

test "a port may have no packets" with scenarios {
  with_tool(() => {
    result = run_command("plan.csv empty.csv")
    expect result.exit_code == 0 and result.stdout.contains("Borrowing: none\n")
  })
}

test "a mistake is reported with its file and line, and nothing else is printed" with scenarios {
  with_tool(() => {
    expect run_command("plan.csv a.csv bad.csv") == CommandResult {
      exit_code: 1,
      stderr: "linkshare: bad.csv: line 3: there's no class \"video\"\n",
    }

    expect run_command("a.csv plan.csv") == CommandResult {
      exit_code: 1,
      stderr: "linkshare: a.csv: the header has no column \"parent\"\n",
    }

    expect run_command("plan.csv x.csv")
      == CommandResult { exit_code: 2, stderr: "linkshare: x.csv: no such file or folder\n" }
    expect run_command("plan.csv").exit_code == 2
  })
}

test "a reader that goes away ends the tool with 141" with scenarios {
  with_tool(() => {
    process = start_command("plan.csv a.csv")
    process.close_output()
    expect process.wait_for_exit(1m) == 141
  })
}
