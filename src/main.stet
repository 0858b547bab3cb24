// linkshare PLAN TRACE... [--repeatable] [--mtu N]
//
// Reads a plan and one trace for each egress port, drains the ports, and prints a report.
import cli
import cores
import io
import system
import ./bucket { PacketSize }
import ./input { Invalid }
import ./pieces
import ./plan as plans
import ./ports { Mode }
import ./report
import ./shaper
import ./trace

// Shows who gets what when several egress ports share one tree of traffic classes.
data Options {
  plan: cli.File,  // CSV of class,parent,rate,ceiling (bytes per tick) [,queue,priority,weight]
  traces: TraceFiles,  // CSV of tick,class,bytes, one file for each port
  repeatable: Bool,  // let ports take turns and not race, so that every run gives the same report
  mtu: PacketSize = pieces.no_mtu,  // cut each larger packet into pieces of N bytes
}

type TraceFiles = List<cli.File> where it.size > 0

Options is cli.Cli { plan as "PLAN", traces as "TRACE" }

data Failure { exit_code: u8, message: Text }

fn load<T: Owned>(file: cli.File, parse: fn(Str) -> T fails Invalid) -> T {
  text = io.read_text(file.path()) catch e { fail Failure { exit_code: 2, message: e.unquoted() } }
  parse(text) catch e {
    fail Failure { exit_code: 1, message: "{file.path()}: {e.message}" }
  }
}

fn run(options: Options) {
  plan = load(options.plan, plans.parse)
  traces = cores.map(options.traces, file => load(file, text => trace.parse(text, plan)))
  mode: Mode = if options.repeatable { :in_turn } else { :concurrent }
  results = shaper.run(plan, traces, mode, options.mtu)
  io.with_stdout(print => print(report.render(plan, results))) catch e {
    fail Failure { exit_code: 3, message: "the report is incomplete: {e.text()}" }
  }
}

fn main() -> u8 {
  options = cli.read<Options>("linkshare") catch e { return cli.report(e) }
  run(options) catch failure {
    return io.report(failure.exit_code, "linkshare: {system.unquoted_line(failure.message)}")
  }

  0
}
