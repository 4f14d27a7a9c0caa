// These tests run the real main on a simulated machine.
import server/scenarios { CommandResult, run_command }

const examples: [(Str, Str)] = embed "../examples/"

fn with_tool(scene: fn()) { scenarios.run(main, autostart: false, scene) }

fn printed(output: [u8]) -> CommandResult { CommandResult { stdout: output.utf8_lossy() } }

fn refused(message: Str) -> CommandResult {
  CommandResult { exit_code: 2, stderr: "lapsync: {message}\n" }
}

fn example_names(extension: Str) -> Set<Text> {
  Set.of(examples.filter_map(((file, _)) => file.strip_suffix(extension).map(name => "{name}")))
}

fn example_file(name: Str) -> Str {
  (examples.first_where(((file, _)) => file == name) else panic("an example's file is missing")).1
}

test "examples/ holds just scripts, each with its output" {
  scripts = example_names(".txt")
  expect scripts.has("restore") and example_names(".out") == scripts
  expect examples.size == 2 * scripts.size
}

test "each example prints what's kept beside it" with scenarios {
  with_tool(() => {
    name = each(example_names(".txt").keys())
    expect run_command("run -", input: example_file("{name}.txt"))
      == printed(example_file("{name}.out"))
  })
}

test "a mistake is reported with its line, and nothing is printed" with scenarios {
  with_tool(() => {
    expect run_command("run -", input: "laptop ann\nsync ann")
      == refused("line 2: expected sync LAPTOP PEER")
    expect run_command("run -", input: "laptop ann\n\nrestore ann monday")
      == refused("line 3: there's no backup called monday")
    expect run_command("run -", input: "laptop ann\ncrash ann\nset ann theme dark")
      == refused("line 3: ann has crashed, and needs a restart first")
    expect run_command("run -", input: "crash ann")
      == refused("line 1: there's no laptop called ann")
    expect run_command("run -", input: "laptop ann\nlaptop ann")
      == refused("line 2: there's already a laptop called ann")
    expect run_command("run -", input: "laptop ann\ncut ann ann")
      == refused("line 2: ann has no link to itself")
    expect run_command("run -", input: "laptop ann\nclock ann -4294967295\nclock ann -4294967296\n")
      == refused("line 3: expected clock LAPTOP OFFSET, from -4294967295 to 4294967295")
    expect run_command("run -", input: [0xff]) == refused("the script isn't UTF-8")
    expect run_command("run absent") == refused("\"absent\": no such file or folder")
  })
}

test "an edit that a restore wipes before anyone hears of it is reported, and is no fork"
    with scenarios {
  with_tool(() => {
    steps = "laptop ann\nbackup ann new\nset ann theme dark\nrestore ann new\nset ann font 12"
    output = run_command("run -", input: steps).stdout
    expect output.contains("Edits wiped by a restore\n    ann#1 (theme = dark)\n\n")
    expect output.contains("Edits: 2 made, 1 kept, 1 wiped by a restore\nForks: 0 found\n")
  })
}

// No script is known to fail the audit, so this stands in for one.
fn failed_run() -> u8 {
  conclude(Outcome { output: "totals\n", breaches: [:lost_edit, :shared_label] })
}

test "a run that fails its audit prints its report, and exits with 1" with scenarios {
  scenarios.run(failed_run, autostart: false, () => {
    expect run_command("") == CommandResult {
      exit_code: 1,
      stdout: "totals\n",
      stderr: "lapsync: the audit failed: an edit was lost that no restore wiped; "
        + "two changes have the same identity and number\n",
    }
  })
}

test "an empty script has nothing to report" with scenarios {
  with_tool(() => {
    expect run_command("run -").stdout.contains("Edits: 0 made, 0 kept")
  })
}

test "a made-up run passes its audit, and its script plays the same way" (seed: u64)
    with scenarios {
  with_tool(() => {
    mix = each("", " --unsets 10 --skew 4294967295")
    played = run_command("random --seed {seed}{mix}")
    expect played.exit_code == 0
    expect run_command(
      "run - --seed {seed}",
      input: run_command("script --seed {seed}{mix}").stdout,
    ) == played
  })
}

test "crashes and faulty links alone never make a fork" (seed: u64) with scenarios {
  with_tool(() => {
    faults = "--restores 0 --clones 0 --crashes 30 --repeat 60 --delay 20"
    expect run_command("random --brief --seed {seed} {faults}").stdout.starts_with(
      "Edits: 30 made, 30 kept, 0 wiped by a restore\nForks: 0 found\nRescued edits: 0\n"
    )
  })
}

test "an option that's out of range is refused" with scenarios {
  with_tool(() => {
    option = each("--laptops 1", "--loss 101", "--edits -1", "--unsets -1", "--skew 4294967296")
    expect run_command("random {option}").exit_code == 2
  })
}

test "a second restore from one backup adds a third branch to the same fork" with scenarios {
  with_tool(() => {
    var steps = "laptop ann\nlaptop bob\nbackup ann new\n"
    for size in 1..=3 {
      steps.add("restore ann new\nset ann font {size}\nsync ann bob\n")
    }

    output = run_command("run -", input: steps).stdout
    reports = output.lines().filter(line => line.contains("bob finds a fork before ann's first"))

    expect reports.map(line => line.count("ann@1.")) == [2, 3]
    expect output.contains(
      "font = 3\n\nConflicts\n"
        + "    ann@1.085f15#1 (font = 3) hides ann@1.e9d938#1 (font = 2)\n"
        + "    ann@1.085f15#1 (font = 3) hides ann@1.b8b133#1 (font = 1)\n"
        + "\nEdits: 3 made, 3 kept, 0 wiped by a restore\n"
    )
    expect output.contains("Forks: 1 found\nRescued edits: 3\n")
  })
}

test "two branches get different names, under a seed whose first two marks start alike"
    with scenarios {
  with_tool(() => {
    steps = "laptop ann\nclone ann twin\nset ann font 12\nset twin font 14"
    output = run_command("run - --seed 20395320", input: steps).stdout

    expect output.contains("ann is ann@1.f79690\n    twin is ann@1.")
    expect not output.contains("twin is ann@1.f79690")
  })
}

test "a laptop can't be given the name of another's branch" with scenarios {
  with_tool(() => {
    steps = "laptop ann\nclone ann twin\nset ann font 12\nset twin font 14\nlaptop ann@1.6ba285"
    expect run_command("run -", input: steps)
      == refused("line 5: ann@1.6ba285 could be mistaken for a branch's identity")
  })
}

test "a fork that was found is counted, even if restores then wipe it" with scenarios {
  with_tool(() => {
    steps = """
      laptop ann
      clone ann twin
      set ann font 12
      backup ann monday
      set twin font 14
      sync ann twin
      restore ann monday
      restore twin monday
      """

    totals = run_command("run - --brief", input: steps).stdout.lines()
    expect totals[1] == "Forks: 1 found, 1 wiped by a restore"
  })
}

test "a removal can be wiped, and the word unset is an ordinary value" with scenarios {
  with_tool(() => {
    steps = "laptop ann\nset ann font unset\nbackup ann b\nunset ann font\nshow ann\nrestore ann b"
    output = run_command("run -", input: steps).stdout

    expect output.contains("ann is ann, with no settings\n")
    expect output.contains("Edits wiped by a restore\n    ann#2 (font unset)\n\n")
    expect output.contains("Settings\n    font = unset\n\nEdits: 2 made, 1 kept, 1 wiped")
  })
}

test "a conflict is open again if a restore wipes the edit that settled it" with scenarios {
  with_tool(() => {
    steps = """
      laptop ann
      laptop bob
      set ann theme dark
      set bob theme light
      sync ann bob
      backup ann before
      set ann theme dark
      restore ann before
      """

    expect run_command("run - --brief", input: steps) == printed(
      "Edits: 3 made, 2 kept, 1 wiped by a restore\nForks: 0 found\nRescued edits: 0\n"
        + "Conflicts: 1 open\nMessages: 7 sent, 0 lost, 0 repeated\n"
    )
  })
}

test "without removals or a skew, a seed gives the story that it always did" with scenarios {
  with_tool(() => {
    story = """
      links loss 10 repeat 10 delay 3
      laptop ann
      backup ann ann-1
      laptop bob
      backup bob bob-1
      set ann brightness 54
      cut bob ann
      set bob key-repeat 56
      backup ann ann-2
      restore ann ann-1
      mend bob ann
      clone ann cat
      backup cat cat-1
      sync bob ann
      crash ann
      """

    mix = "--seed 7 --laptops 2 --edits 2 --syncs 1 --restores 1 --crashes 1"
    expect run_command("script {mix}") == printed("{story}\n")
  })
}

test "a retired laptop misses a message that arrives after the last step" with scenarios {
  with_tool(() => {
    steps = """
      laptop ann
      laptop bob
      set bob theme dark
      links loss 0 repeat 0 delay 9
      sync bob ann
      retire ann
      """

    output = """
      laptop ann
      laptop bob
      set bob theme dark
          bob saves bob#1
      links loss 0 repeat 0 delay 9
      sync bob ann
      retire ann
      (the links are mended, and all the laptops meet)
          ann is retired, and misses a message from bob

      Laptops
          bob is bob

      Settings
          theme = dark

      Edits: 1 made, 1 kept, 0 wiped by a restore
      Forks: 0 found
      Rescued edits: 0
      Conflicts: 0 open
      Messages: 1 sent, 0 lost, 0 repeated
      """

    expect run_command("run -", input: steps) == printed("{output}\n")
  })
}

test "no step can name a retired laptop" with scenarios {
  with_tool(() => {
    step = each(
      "laptop ann",
      "set ann theme dark",
      "unset ann theme",
      "sync ann bob",
      "sync bob ann",
      "sync ann ann",
      "backup ann monday",
      "restore ann monday",
      "clone ann cat",
      "clone bob ann",
      "crash ann",
      "restart ann",
      "retire ann",
      "clock ann 5",
      "cut ann bob",
      "cut bob ann",
      "mend ann bob",
      "mend bob ann",
      "show ann",
    )

    expect run_command("run -", input: "laptop ann\nlaptop bob\nretire ann\n{step}\n")
      == refused("line 4: ann has been retired")
  })
}

test "a retire needs a laptop, and can't take the last one" with scenarios {
  with_tool(() => {
    expect run_command("run -", input: "laptop ann\nlaptop bob\nretire bob\nretire ann\n")
      == refused("line 4: ann is the last laptop")
    expect run_command("run -", input: "laptop ann\nset ann theme dark\nretire ann")
      == refused("line 3: ann is the last laptop")
    expect run_command("run -", input: "laptop ann\nretire bob")
      == refused("line 2: there's no laptop called bob")
    expect run_command("run -", input: "retire") == refused("line 1: expected retire LAPTOP")
  })
}

const dark_ann = "laptop ann\nlaptop bob\nlaptop cat\nset ann theme dark\n"

// With the usual seed, ann's answer is still on its way to bob after these steps.
const slow_delivery = "links loss 0 repeat 0 delay 1000\nsync bob ann\nwait 1000\n"

fn refused_loss(line: Int, laptop: Str) -> CommandResult {
  refused(
    "line {line}: retiring {laptop} would lose ann#1 (theme = dark), which no other laptop has"
  )
}

test "a retire that would lose an edit is refused" with scenarios {
  with_tool(() => {
    (steps, line, laptop) = each(
      ("retire ann", 5, "ann"),
      ("crash ann\nretire ann\nshow bob", 6, "ann"),
      ("unset ann theme\nretire ann", 6, "ann"),
      ("set bob theme dark\nretire ann\nretire bob", 6, "ann"),
      ("cut ann bob\nsync ann bob\nretire ann", 7, "ann"),
      ("backup ann monday\nretire ann", 6, "ann"),
      ("backup bob blank\nsync ann bob\nrestore bob blank\nretire ann", 8, "ann"),
      ("sync ann bob\nretire ann\nretire bob", 7, "bob"),
      ("backup ann monday\nretire ann\nrestore bob monday\nretire bob", 8, "bob"),
      ("{slow_delivery}retire ann\ncrash bob\nwait 1000", 8, "ann"),
      ("{slow_delivery}retire ann\nretire bob", 8, "ann"),
    )

    brief = each("", " --brief")
    expect run_command("run -{brief}", input: "{dark_ann}{steps}") == refused_loss(line, laptop)
  })
}

test "a retire goes ahead if its laptop's edits reach another, even afterwards" with scenarios {
  with_tool(() => {
    steps = each(
      "sync ann bob\ncrash bob\nretire ann",
      "clone ann new\nretire ann",
      "backup ann monday\nretire ann\nlaptop new\nrestore new monday",
      "{slow_delivery}retire ann",
      "{slow_delivery}retire ann\ncrash bob",
    )

    output = run_command("run -", input: "{dark_ann}{steps}").stdout
    expect output.contains("Settings\n    theme = dark\n\nEdits: 1 made, 1 kept, 0 wiped")
  })
}

test "a restore can still wipe an edit that a retired laptop once held" with scenarios {
  with_tool(() => {
    steps = each(
      "sync ann bob\nretire ann\nrestore bob blank",
      "restore ann blank\nretire ann",
      "backup ann monday\nretire ann\nrestore bob monday\nrestore bob blank",
    )

    result = run_command("run -", input: "{dark_ann}backup bob blank\n{steps}")
    expect result.exit_code == 0
    expect result.stdout.contains("Edits wiped by a restore\n    ann#1 (theme = dark)\n\n")
    expect result.stdout.contains("Edits: 1 made, 0 kept, 1 wiped by a restore\n")
  })
}

// Ann and her clone fork, just after the change that's in the backup `image`.
const forked_image = """
  laptop ann
  set ann font serif
  backup ann image
  clone ann bob
  set ann theme dark
  set bob theme light
  """

test "a wiped fork is counted, though a new one starts at the same place" with scenarios {
  with_tool(() => {
    steps = """
      sync ann bob
      restore ann image
      restore bob image
      set ann volume 3
      set bob zoom 2
      sync ann bob
      """

    expect run_command("run - --brief", input: "{forked_image}\n{steps}") == printed(
      "Edits: 5 made, 3 kept, 2 wiped by a restore\nForks: 2 found, 1 wiped by a restore\n"
        + "Rescued edits: 2\nConflicts: 0 open\nMessages: 10 sent, 0 lost, 0 repeated\n"
    )
  })
}

test "two forks that share a branch count as one" with scenarios {
  with_tool(() => {
    steps = """
      backup ann dark
      sync ann bob
      restore ann dark
      restore bob image
      set bob zoom 2
      sync ann bob
      """

    expect run_command("run - --brief", input: "{forked_image}\n{steps}") == printed(
      "Edits: 4 made, 3 kept, 1 wiped by a restore\nForks: 1 found\n"
        + "Rescued edits: 2\nConflicts: 0 open\nMessages: 10 sent, 0 lost, 0 repeated\n"
    )
  })
}

test "two forks count as one once a third shares a branch with each" with scenarios {
  with_tool(() => {
    steps = """
      sync ann bob
      laptop cat
      laptop dan
      restore cat image
      restore dan image
      set cat volume 3
      set dan zoom 2
      sync cat dan
      sync ann cat
      """

    expect run_command("run - --brief", input: "{forked_image}\n{steps}") == printed(
      "Edits: 5 made, 5 kept, 0 wiped by a restore\nForks: 1 found\n"
        + "Rescued edits: 4\nConflicts: 1 open\nMessages: 23 sent, 0 lost, 0 repeated\n"
    )
  })
}
