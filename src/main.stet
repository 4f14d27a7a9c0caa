import cli
import io
import system
import ./script
import ./simulation { Outcome }
import ./story { Mix }

// Simulates laptops that sync their settings through restores, clones, crashes and faulty links.
data Options {
  seed: u64 = 1,  // chooses everything that's random
  brief: Bool,    // print only the totals of a run
  command: Command,
}

type Command =
  | run(file: cli.FileOrDash)  // play a script from a file, or - for standard input
  | random(Mix)                // play a made-up script
  | script(Mix)                // print a made-up script

Options is cli.Cli { command as "COMMAND" }

fn main() -> u8 {
  options = cli.read<Options>("lapsync") catch e { return cli.report(e) }
  match options.command {
    :run(file) => {
      bytes = io.reader_or_stdin(file.path()).read_all() catch e { return report(2, "{e}") }
      play(bytes.utf8() else return report(2, "the script isn't UTF-8"), options)
    }
    :random(mix) => play(made_up_script(mix, options.seed), options)
    :script(mix) => print(made_up_script(mix, options.seed))
  }
}

fn made_up_script(mix: Mix, seed: u64) -> Text {
  story.make_up(mix, seed).map(step => "{script.format(step)}\n").join("")
}

fn play(text: Str, options: Options) -> u8 {
  outcome = simulation.run(script.parse(text), options.seed, options.brief) catch bad {
    return report(2, "line {bad.number}: {bad.reason}")
  }

  conclude(outcome)
}

fn conclude(outcome: Outcome) -> u8 {
  exit_code = print(outcome.output)
  if outcome.breaches.is_empty() { return exit_code }
  report(1, "the audit failed: {outcome.breaches.map(breach => breach.message).join("; ")}")
}

fn print(output: Str) -> u8 {
  io.with_stdout(add => add(output)) catch e { return report(3, "output was lost: {e}") }
  0
}

fn report(exit_code: u8, message: Str) -> u8 {
  io.report(exit_code, "lapsync: {system.unquoted_line(message)}")
}
