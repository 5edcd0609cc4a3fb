// chargers [--json] [FILE]
//
// Exits with 0 if it prints a plan, even one with shortfalls, with 2 for input that it can't use,
// and with 3 if output was lost.
import cli
import io
import json
import system
import /chargers/chargers { Plan }
import ./json_report
import ./report
import /chargers/warehouse { Warehouse }

// Plans a shift's charging for the warehouse that's described in a JSON file, or on standard input.
data Options {
  file: cli.File?,
  as_json: Bool,  // print JSON, with each robot's level for every minute
}

Options is cli.Cli { file as "FILE", as_json as "--json" }

fn read_and_plan(file: cli.File?) -> Plan {
  input = io.reader_or_stdin(file?.path())
  chargers.plan(json.decode_strict<Warehouse>(input.read_all()))
}

fn report_error(exit_code: u8, message: Str) -> u8 {
  io.report(exit_code, "chargers: {system.unquoted_line(message)}")
}

fn main() -> u8 {
  options = cli.read<Options>("chargers") catch e { return cli.report(e) }
  plan = read_and_plan(options.file) catch e { return report_error(2, "{e}") }
  output = if options.as_json { json_report.text(plan) } else { report.text(plan) }
  io.with_stdout(add => add(output)) catch e {
    return report_error(3, "the output is incomplete: {e}")
  }

  0
}
