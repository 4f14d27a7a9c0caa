// When there's a fork, and what its branches are called, as the command tells of it.
// tally.tests has how forks are counted.
import server/scenarios { run_command }
import ./main { refused, with_tool }

test "an edit that a restore wipes before anyone hears of it is reported, and is no fork"
    with scenarios {
  with_tool(() => {
    steps = "laptop ann\nbackup ann new\nset ann theme dark\nrestore ann new\nset ann font 12"
    output = run_command("run -", input: steps).stdout
    expect output.contains("Edits wiped by a restore\n    ann#1 (theme = dark)\n\n")
    expect output.contains("Edits: 2 made, 1 kept, 1 wiped by a restore\nForks: 0 found\n")
  })
}

test "crashes and faulty links alone never make a fork" (seed: u64) with scenarios {
  with_tool(() => {
    faults = "--restores 0 --clones 0 --crashes 30 --repeat 60 --delay 20"
    expect run_command("random --brief --seed {seed} {faults}").stdout.starts_with(
      "Edits: 30 made, 30 kept, 0 wiped by a restore\nForks: 0 found\nRescued edits: 0\n"
    )
  })
}

test "a second restore from one backup adds a third branch to the same fork" with scenarios {
  with_tool(() => {
    var steps = "laptop ann\nlaptop bob\nbackup ann new\n"
    for size in 1..=3 {
      steps.add("restore ann new\nset ann font {size}\nsync ann bob\n")
    }

    output = run_command("run -", input: steps).stdout
    reports = output.lines().filter(line => line.contains("bob finds a fork before ann's first"))

    expect reports.map(line => line.count("ann@1.")) == [2, 3]
    expect output.contains(
      "font = 3\n\nConflicts\n"
        + "    ann@1.085f15#1 (font = 3) hides ann@1.e9d938#1 (font = 2)\n"
        + "    ann@1.085f15#1 (font = 3) hides ann@1.b8b133#1 (font = 1)\n"
        + "\nEdits: 3 made, 3 kept, 0 wiped by a restore\n"
    )
    expect output.contains("Forks: 1 found\nRescued edits: 3\n")
  })
}

test "two branches get different names, under a seed whose first two marks start alike"
    with scenarios {
  with_tool(() => {
    steps = "laptop ann\nclone ann twin\nset ann font 12\nset twin font 14"
    output = run_command("run - --seed 20395320", input: steps).stdout

    expect output.contains("ann is ann@1.f79690\n    twin is ann@1.")
    expect not output.contains("twin is ann@1.f79690")
  })
}

test "a laptop can't be given the name of another's branch" with scenarios {
  with_tool(() => {
    steps = "laptop ann\nclone ann twin\nset ann font 12\nset twin font 14\nlaptop ann@1.6ba285"
    expect run_command("run -", input: steps)
      == refused("line 5: ann@1.6ba285 could be mistaken for a branch's identity")
    expect run_command("run -", input: "laptop ann@home\nclone ann@home ann@2.b8b133\n")
      == refused("line 2: ann@2.b8b133 could be mistaken for a branch's identity")
  })
}
