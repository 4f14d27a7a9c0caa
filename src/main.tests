// Tests of the command itself, which run the real main on a simulated machine. What a run finds is
// tested by topic, in forks.tests, tally.tests, conflicts.tests and retiring.tests.
import server/scenarios { CommandResult, run_command, write_file }

const examples: [(Str, Str)] = embed "../examples/"
const readme: Str = embed "../README.md"

pub fn with_tool(scene: fn()) { scenarios.run(main, autostart: false, scene) }

pub fn printed(output: [u8]) -> CommandResult { CommandResult { stdout: output.utf8_lossy() } }

pub fn refused(message: Str) -> CommandResult {
  CommandResult { exit_code: 2, stderr: "lapsync: {message}\n" }
}

fn example_names(extension: Str) -> Set<Text> {
  Set.of(examples.filter_map(((file, _)) => file.strip_suffix(extension).map(name => "{name}")))
}

fn example_file(name: Str) -> Str {
  (examples.first_where(((file, _)) => file == name) else panic("an example's file is missing")).1
}

test "examples/ holds just scripts, each with its output" {
  scripts = example_names(".txt")
  expect scripts.has("restore") and example_names(".out") == scripts
  expect examples.size == 2 * scripts.size
}

test "each example prints what's kept beside it" with scenarios {
  with_tool(() => {
    name = each(example_names(".txt").keys())
    expect run_command("run -", input: example_file("{name}.txt"))
      == printed(example_file("{name}.out"))
  })
}

test "README.md shows its example's whole script and output" {
  lines = example_file(each("restore.txt", "restore.out")).lines()
  indented = lines.map(line => if line.is_empty() { "\n" } else { "    {line}\n" })
  expect readme.contains("\n\n{indented.join("")}\n")
}

test "a script is read from a file, with CR LF, comments and extra spaces" with scenarios {
  with_tool(() => {
    write_file(
      "week.txt",
      "# A cut link, and a laptop that is off.\r\n\r\nlaptop ann\r\nlaptop bob\r\n"
        + "  set\tann wallpaper   misty  #hills \r\ncut bob ann\r\nsync ann bob\r\n"
        + "mend ann bob\r\ncrash bob\r\nsync ann bob\r\nshow bob\r\n",
    )

    output = """
      laptop ann
      laptop bob
      set ann wallpaper misty #hills
          ann saves ann#1
      cut bob ann
      sync ann bob
          ann sends bob a message that's lost
      mend ann bob
      crash bob
      sync ann bob
          bob is off, and misses a message from ann
      show bob
          bob is bob, with no settings
      (the links are mended, and all the laptops meet)
          bob gets 1 change from ann

      Laptops
          ann is ann
          bob is bob

      Settings
          wallpaper = misty #hills

      Edits: 1 made, 1 kept, 0 wiped by a restore
      Forks: 0 found
      Rescued edits: 0
      Conflicts: 0 open
      Messages: 7 sent, 1 lost, 0 repeated
      """

    expect run_command("run week.txt") == printed("{output}\n")
  })
}

test "a mistake is reported with its line, and nothing is printed" with scenarios {
  with_tool(() => {
    expect run_command("run -", input: "laptop ann\nsync ann")
      == refused("line 2: expected sync LAPTOP PEER")
    expect run_command("run -", input: "laptop ann\n\nrestore ann monday")
      == refused("line 3: there's no backup called monday")
    expect run_command("run -", input: "laptop ann\ncrash ann\nset ann theme dark")
      == refused("line 3: ann has crashed, and needs a restart first")
    expect run_command("run -", input: "crash ann")
      == refused("line 1: there's no laptop called ann")
    expect run_command("run -", input: "laptop ann\nlaptop ann")
      == refused("line 2: there's already a laptop called ann")
    expect run_command("run -", input: "laptop ann\ncut ann ann")
      == refused("line 2: ann has no link to itself")
    expect run_command("run -", input: "laptop ann\nclock ann -4294967295\nclock ann -4294967296\n")
      == refused("line 3: expected clock LAPTOP OFFSET, from -4294967295 to 4294967295")
    expect run_command("run -", input: [0xff]) == refused("the script isn't UTF-8")
    expect run_command("run absent") == refused("\"absent\": no such file or folder")
  })
}

// No script is known to fail the audit, so this stands in for one.
fn failed_run() -> u8 {
  conclude(Outcome { output: "totals\n", breaches: [:lost_edit, :shared_label] })
}

test "a run that fails its audit prints its report, and exits with 1" with scenarios {
  scenarios.run(failed_run, autostart: false, () => {
    expect run_command("") == CommandResult {
      exit_code: 1,
      stdout: "totals\n",
      stderr: "lapsync: the audit failed: an edit was lost that no restore wiped; "
        + "two changes have the same identity and number\n",
    }
  })
}

test "an empty script has nothing to report" with scenarios {
  with_tool(() => {
    expect run_command("run -") == printed(
      "(the links are mended, and all the laptops meet)\n\n"
        + "Edits: 0 made, 0 kept, 0 wiped by a restore\nForks: 0 found\nRescued edits: 0\n"
        + "Conflicts: 0 open\nMessages: 0 sent, 0 lost, 0 repeated\n"
    )
  })
}

test "a made-up run passes its audit, and its script plays the same way" (seed: u64)
    with scenarios {
  with_tool(() => {
    mix = each("", " --unsets 10 --skew 4294967295")
    played = run_command("random --seed {seed}{mix}")
    expect played.exit_code == 0
    expect run_command(
      "run - --seed {seed}",
      input: run_command("script --seed {seed}{mix}").stdout,
    ) == played
  })
}

test "an option that's out of range is refused" with scenarios {
  with_tool(() => {
    option = each("--laptops 1", "--loss 101", "--edits -1", "--unsets -1", "--skew 4294967296")
    expect run_command("random {option}").exit_code == 2
  })
}

test "without removals or a skew, a seed gives the story that it always did" with scenarios {
  with_tool(() => {
    story = """
      links loss 10 repeat 10 delay 3
      laptop ann
      backup ann ann-1
      laptop bob
      backup bob bob-1
      set ann brightness 54
      cut bob ann
      set bob key-repeat 56
      backup ann ann-2
      restore ann ann-1
      mend bob ann
      clone ann cat
      backup cat cat-1
      sync bob ann
      crash ann
      """

    mix = "--seed 7 --laptops 2 --edits 2 --syncs 1 --restores 1 --crashes 1"
    expect run_command("script {mix}") == printed("{story}\n")
  })
}

test "with removals and a skew, a seed gives the story that it always did" with scenarios {
  with_tool(() => {
    story = """
      links loss 10 repeat 10 delay 3
      laptop ann
      clock ann 4
      backup ann ann-1
      laptop bob
      clock bob 3
      backup bob bob-1
      set bob brightness 11
      clone ann cat
      clock cat 8
      backup cat cat-1
      backup cat cat-2
      cut bob ann
      crash bob
      restore ann ann-1
      clock ann 9
      mend bob ann
      sync cat ann
      restart bob
      set bob brightness 85
      unset cat font
      sync cat bob
      sync bob ann
      set ann key-repeat 29
      """

    mix = "--seed 3 --laptops 2 --edits 3 --unsets 1 --syncs 3 --restores 1 --crashes 1 --skew 9"
    expect run_command("script {mix}") == printed("{story}\n")
  })
}

test "a seed gives the totals that it always did" with scenarios {
  with_tool(() => {
    mix = "--seed 7 --unsets 10 --skew 1000 --restores 6 --clones 2 --delay 0"
    expect run_command("random --brief {mix}") == printed(
      "Edits: 40 made, 39 kept, 1 wiped by a restore\nForks: 3 found\nRescued edits: 10\n"
        + "Conflicts: 3 open\nMessages: 99 sent, 8 lost, 3 repeated\n"
    )
  })
}
