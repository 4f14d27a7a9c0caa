// How forks are counted, in the totals of a whole run.
import random
import server/scenarios { run_command }
import ./main { printed, with_tool }
import ./network { Faults }
import ./script
import ./simulation { checked_run }
import ./step { Step }

test "a fork that was found is counted, even if restores then wipe it" with scenarios {
  with_tool(() => {
    steps = """
      laptop ann
      clone ann twin
      set ann font 12
      backup ann monday
      set twin font 14
      sync ann twin
      restore ann monday
      restore twin monday
      """

    totals = run_command("run - --brief", input: steps).stdout.lines()
    expect totals[1] == "Forks: 1 found, 1 wiped by a restore"
  })
}

// Ann and her clone fork, just after the change that's in the backup `image`.
const forked_image = """
  laptop ann
  set ann font serif
  backup ann image
  clone ann bob
  set ann theme dark
  set bob theme light
  """

test "a wiped fork is counted, though a new one starts at the same place" with scenarios {
  with_tool(() => {
    steps = """
      sync ann bob
      restore ann image
      restore bob image
      set ann volume 3
      set bob zoom 2
      sync ann bob
      """

    expect run_command("run - --brief", input: "{forked_image}\n{steps}") == printed(
      "Edits: 5 made, 3 kept, 2 wiped by a restore\nForks: 2 found, 1 wiped by a restore\n"
        + "Rescued edits: 2\nConflicts: 0 open\nMessages: 10 sent, 0 lost, 0 repeated\n"
    )
  })
}

test "two forks that share a branch count as one" with scenarios {
  with_tool(() => {
    steps = """
      backup ann dark
      sync ann bob
      restore ann dark
      restore bob image
      set bob zoom 2
      sync ann bob
      """

    expect run_command("run - --brief", input: "{forked_image}\n{steps}") == printed(
      "Edits: 4 made, 3 kept, 1 wiped by a restore\nForks: 1 found\n"
        + "Rescued edits: 2\nConflicts: 0 open\nMessages: 10 sent, 0 lost, 0 repeated\n"
    )
  })
}

test "two forks count as one once a third shares a branch with each" with scenarios {
  with_tool(() => {
    steps = """
      sync ann bob
      laptop cat
      laptop dan
      restore cat image
      restore dan image
      set cat volume 3
      set dan zoom 2
      sync cat dan
      sync ann cat
      """

    expect run_command("run - --brief", input: "{forked_image}\n{steps}") == printed(
      "Edits: 5 made, 5 kept, 0 wiped by a restore\nForks: 1 found\n"
        + "Rescued edits: 4\nConflicts: 1 open\nMessages: 23 sent, 0 lost, 0 repeated\n"
    )
  })
}

// Laptops keep going back to a few images, so that forks start, grow and are wiped at one place.
fn reimaging_steps(seed: u64) -> List<Step> {
  var rng = random.new(seed), names: List<Text> = ["ann", "bob", "cat", "dan"]
  var steps: List<Step> = [:laptop("ann"), :set("ann", "font", "serif")]
  for image in 0..2 { steps.push(:backup("ann", "{image}")) }
  for name in names[1..] { steps.push(:clone("ann", name)) }
  steps.push(:links(Faults { delay: u32(rng.below(2) * rng.below(8)) }))
  for time in 0..80 {
    rng.shuffle(edit names)
    match rng.below(16) {
      0..=4 => steps.push(:set(names[0], "font", "{time}"))
      5..=9 => steps.push(:sync(names[0], names[1]))
      10..=13 => steps.push(:restore(names[0], "{rng.below(2)}"))
      14 => steps.push(:backup(names[0], "1"))
      else => {
        for name in names { steps.push(:restore(name, "0")) }
        if rng.below(4) > 0 { steps.push(:backup("ann", "1")) }  // No old branch can come back.
      }
    }
  }

  steps
}

test "forks that come and go at one place are each counted once" (seed: u64) {
  _ = checked_run(reimaging_steps(seed), seed)
}

// Drawn runs almost never get here. A late message gives bob one branch of a fork, and restores
// wipe the other.
test "an edit can outlive the fork that it was named after" {
  text = """
    laptop ann
    laptop bob
    clone ann early
    set early font 1
    set ann font 2
    sync bob ann
    backup bob monday
    clone ann late
    set late font 3
    sync late bob
    set ann font 4
    sync ann late
    set ann font 5
    links loss 0 repeat 0 delay 100
    sync bob ann
    restore bob monday
    wait 300
    restore ann monday
    restore late monday
    """

  expect checked_run(script.parse(text).map(line => copy line.step), 1).contains(
    "font = 5\n\nConflicts\n    ann@1.6ba285#3 (font = 5) hides ann@1.b8b133#1 (font = 1)\n\n"
      + "Edits: 5 made, 4 kept, 1 wiped by a restore\n"
      + "Forks: 2 found, 1 wiped by a restore\nRescued edits: 3\n"
  )
}

// Nor here. Cat starts a third branch, and a late message takes just that one to bob, who has a
// fourth. So the two forks in the news share no branch, and only cat's disk ties them together.
test "the fork that's listed can join two that were reported" {
  text = """
    laptop ann
    backup ann image
    clone ann bob
    clone ann cat
    set ann font 1
    set bob font 2
    sync ann bob
    sync ann cat
    set cat font 3
    links loss 0 repeat 0 delay 100
    sync bob cat
    restore bob image
    set bob font 4
    wait 40
    cut bob cat
    wait 200
    restore bob image
    """

  (ending, total) = each(
    ("restore ann image\nrestore cat image", "Forks: 2 found, 2 wiped by a restore\n"),
    ("retire ann\nretire bob", "Forks: 1 found\n"),
  )

  steps = script.parse("{text}\n{ending}").map(line => copy line.step)
  expect checked_run(steps, 1).contains(total)
}
