import cli
import io
import system
import ./script { Line }
import ./simulation

// Simulates laptops that sync their settings through restores, clones, crashes and faulty links.
type Command =
  | run(script: cli.FileOrDash, Run)  // play a script, or - for standard input

data Run {
  seed: u64 = 1,  // chooses the session marks and the links' faults
}

Command is cli.Cli
Run is cli.Cli

fn main() -> u8 {
  command = cli.read<Command>("lapsync") catch e { return cli.report(e) }
  match command {
    :run(file, options) => run_script(file, options)
  }
}

fn run_script(file: cli.FileOrDash, options: Run) -> u8 {
  bytes = io.reader_or_stdin(file.path()).read_all() catch e { return report(2, "{e}") }
  text = bytes.utf8() else return report(2, "the script isn't UTF-8")
  lines = script.parse(text) catch bad { return report_line(bad) }
  simulate_lines(lines, options.seed)
}

fn simulate_lines(lines: [Line], seed: u64) -> u8 {
  outcome = simulation.run(lines, seed) catch bad { return report_line(bad) }
  exit_code = print(outcome.output)
  if outcome.breaches.is_empty() { return exit_code }
  report(1, "the audit failed: {outcome.breaches.map(breach => breach.message).join("; ")}")
}

fn print(output: Str) -> u8 {
  io.with_stdout(add => add(output)) catch e { return report(3, "output was lost: {e}") }
  0
}

fn report_line(bad: script.BadLine) -> u8 { report(2, "line {bad.number}: {bad.reason}") }

fn report(exit_code: u8, message: Str) -> u8 {
  io.report(exit_code, "lapsync: {system.unquoted_line(message)}")
}
