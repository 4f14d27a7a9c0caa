// Retiring a laptop, as the command tells of it.
import server/scenarios { CommandResult, run_command }
import ./main { printed, refused, with_tool }

test "a retired laptop misses a message that arrives after the last step" with scenarios {
  with_tool(() => {
    steps = """
      laptop ann
      laptop bob
      set bob theme dark
      links loss 0 repeat 0 delay 9
      sync bob ann
      retire ann
      """

    output = """
      laptop ann
      laptop bob
      set bob theme dark
          bob saves bob#1
      links loss 0 repeat 0 delay 9
      sync bob ann
      retire ann
      (the links are mended, and all the laptops meet)
          ann is retired, and misses a message from bob

      Laptops
          bob is bob

      Settings
          theme = dark

      Edits: 1 made, 1 kept, 0 wiped by a restore
      Forks: 0 found
      Rescued edits: 0
      Conflicts: 0 open
      Messages: 1 sent, 0 lost, 0 repeated
      """

    expect run_command("run -", input: steps) == printed("{output}\n")
  })
}

test "no step can name a retired laptop" with scenarios {
  with_tool(() => {
    step = each(
      "laptop ann",
      "set ann theme dark",
      "unset ann theme",
      "sync ann bob",
      "sync bob ann",
      "sync ann ann",
      "backup ann monday",
      "restore ann monday",
      "clone ann cat",
      "clone bob ann",
      "crash ann",
      "restart ann",
      "retire ann",
      "clock ann 5",
      "cut ann bob",
      "cut bob ann",
      "mend ann bob",
      "mend bob ann",
      "show ann",
    )

    expect run_command("run -", input: "laptop ann\nlaptop bob\nretire ann\n{step}\n")
      == refused("line 4: ann has been retired")
  })
}

test "a retire needs a laptop, and can't take the last one" with scenarios {
  with_tool(() => {
    expect run_command("run -", input: "laptop ann\nlaptop bob\nretire bob\nretire ann\n")
      == refused("line 4: ann is the last laptop")
    expect run_command("run -", input: "laptop ann\nset ann theme dark\nretire ann")
      == refused("line 3: ann is the last laptop")
    expect run_command("run -", input: "laptop ann\nretire bob")
      == refused("line 2: there's no laptop called bob")
    expect run_command("run -", input: "retire") == refused("line 1: expected retire LAPTOP")
  })
}

const dark_ann = "laptop ann\nlaptop bob\nlaptop cat\nset ann theme dark\n"

// With the usual seed, ann's answer is still on its way to bob after these steps.
const slow_delivery = "links loss 0 repeat 0 delay 1000\nsync bob ann\nwait 1000\n"

fn refused_loss(line: Int, laptop: Str) -> CommandResult {
  refused(
    "line {line}: retiring {laptop} would lose ann#1 (theme = dark), which no other laptop has"
  )
}

test "a retire that would lose an edit is refused" with scenarios {
  with_tool(() => {
    (steps, line, laptop) = each(
      ("retire ann", 5, "ann"),
      ("crash ann\nretire ann\nshow bob", 6, "ann"),
      ("unset ann theme\nretire ann", 6, "ann"),
      ("set bob theme dark\nretire ann\nretire bob", 6, "ann"),
      ("cut ann bob\nsync ann bob\nretire ann", 7, "ann"),
      ("backup ann monday\nretire ann", 6, "ann"),
      ("backup bob blank\nsync ann bob\nrestore bob blank\nretire ann", 8, "ann"),
      ("sync ann bob\nretire ann\nretire bob", 7, "bob"),
      ("backup ann monday\nretire ann\nrestore bob monday\nretire bob", 8, "bob"),
      ("{slow_delivery}retire ann\ncrash bob\nwait 1000", 8, "ann"),
      ("{slow_delivery}retire ann\nretire bob", 8, "ann"),
    )

    brief = each("", " --brief")
    expect run_command("run -{brief}", input: "{dark_ann}{steps}") == refused_loss(line, laptop)
  })
}

test "a refused retire names the oldest lost edit, though a fresh backup holds it" with scenarios {
  with_tool(() => {
    steps = """
      laptop ann
      laptop bob
      set ann theme dark
      unset ann font
      backup ann last
      retire ann
      show bob
      """

    expect run_command("run -", input: steps) == refused_loss(6, "ann")
  })
}

test "a retire goes ahead if its laptop's edits reach another, even afterwards" with scenarios {
  with_tool(() => {
    steps = each(
      "sync ann bob\ncrash bob\nretire ann",
      "clone ann new\nretire ann",
      "backup ann monday\nretire ann\nlaptop new\nrestore new monday",
      "{slow_delivery}retire ann",
      "{slow_delivery}retire ann\ncrash bob",
    )

    output = run_command("run -", input: "{dark_ann}{steps}").stdout
    expect output.contains("Settings\n    theme = dark\n\nEdits: 1 made, 1 kept, 0 wiped")
  })
}

test "a restore can still wipe an edit that a retired laptop once held" with scenarios {
  with_tool(() => {
    steps = each(
      "sync ann bob\nretire ann\nrestore bob blank",
      "restore ann blank\nretire ann",
      "backup ann monday\nretire ann\nrestore bob monday\nrestore bob blank",
    )

    result = run_command("run -", input: "{dark_ann}backup bob blank\n{steps}")
    expect result.exit_code == 0
    expect result.stdout.contains("Edits wiped by a restore\n    ann#1 (theme = dark)\n\n")
    expect result.stdout.contains("Edits: 1 made, 0 kept, 1 wiped by a restore\n")
  })
}
