import random
import ./change { Identity, Tag }
import ./model
import ./network { Faults }
import ./step { Step }
import ./story { Mix }

// A heading, and the lines under it. Those are sorted, since the model doesn't give their order.
// It does give each conflict's exact place.
data Entry { heading: Text, lines: List<Text> = [], conflicts: List<(Int, Text)> = [] }

fn Entry.new(heading: Str, lines: [Text]) -> Entry {
  var entry = Entry { heading, lines: lines.sorted() }
  for at, line in lines {
    if line.contains(" hides ") { entry.conflicts.push((at, line)) }
  }

  entry
}

fn entries_of(output: Str) -> List<Entry> {
  var entries = List<Entry>()
  for line in output.lines() {
    if line.strip_prefix("    ") is some(news) {
      entries[entries.size - 1].lines.push(news)
    } else if not line.is_empty() {
      entries.push(Entry { heading: line })
    }
  }

  entries.map(entry => Entry(entry.heading, entry.lines))
}

fn numbered(steps: [Step]) -> List<Line> {
  List.filled_by(steps.size, at => Line { number: at + 1, step: steps[at] })
}

// Returns the output or the mistake's reason, after comparing all of it with the model's.
fn checked_run(steps: [Step], seed: u64) -> Text {
  told = model.play(steps, seed)
  if told.mistake is some((at, reason)) {
    expect run(numbered(steps), seed, is_brief: false) fails BadLine { number: at + 1, reason }
    return reason
  }

  var headings = steps.map(step => script.format(step))
  headings.push("(the links are mended, and all the laptops meet)")
  headings.append(told.sections.keys())
  bodies = told.timeline + told.sections.values()
  expected =
    List.filled_by(headings.size, at => Entry(headings[at], bodies[at])) + entries_of(told.totals)

  outcome = run(numbered(steps), seed, is_brief: false)
  entries = entries_of(outcome.output)
  for at, entry in expected { expect entries.get(at) == entry }
  expect entries.size == expected.size and outcome.breaches.is_empty()
  outcome.output
}

// Unlike a story, this restores any laptop from any backup, copies disks that are off, and changes
// the links while messages are on their way.
fn wild_steps(seed: u64, may_retire: Bool = false) -> List<Step> {
  var rng = random.new(seed), names: List<Text> = ["ann", "bob"], off = Set<Text>()
  var steps: List<Step> = [:laptop("ann"), :laptop("bob"), :backup("ann", "0"), :backup("bob", "1")]
  for time in 0..135 {
    rng.shuffle(edit names)
    (name, peer) = (copy names[0], copy names[1])
    step: Step = match rng.below(if may_retire { 30 } else { 29 }) {
      0..=4 if not off.has(name) =>
        :set(name, "key{rng.below(3)}", "{if rng.below(2) == 0 { time } else { 0 }}")
      5 | 6 if not off.has(name) => :unset(name, "key{rng.below(3)}")
      7..=13 if not off.has(name) => :sync(name, peer)
      14 => :backup(name, "{rng.below(2)}")
      15 | 16 => :restore(name, "{rng.below(2)}")
      17 if names.size < 5 => if rng.below(4) == 0 {
        :laptop("pc{time}")
      } else {
        :clone(name, "pc{time}")
      }
      18 => :crash(name)
      19 => :cut(name, peer)
      20 | 21 => :mend(name, peer)
      22 => :links(Faults {
        loss: rng.below(40),
        repeat: rng.below(101),
        delay: u32(rng.below(12)),
      })
      23 => :wait(u32(rng.below(6)))
      24 => :show(name)
      25 | 26 => :clock(name, rng.between(-20, 20))  // Close enough for stamps to tie.
      27 => :clock(name, rng.between(-1, 1) * 4_294_967_295)
      29 => {
        // Most users move to a clone first, or few runs would get past their retires.
        if names.size == 2 or rng.below(3) > 0 {
          steps.push(:clone(name, "pc{time}"))
          names.push("pc{time}")
        }

        :retire(name)
      }
      else => :restart(name)
    }

    match step {
      :laptop(added) | :clone(_, added) => names.push(added)
      :crash(_) => off.add(name)
      :retire(_) => names.retain(each => each != name)
      :restart(_) | :restore(_, _) => off.swap_remove(name)
      else => {}
    }

    steps.push(step)
  }

  if may_retire and rng.below(4) == 0 { steps.push(:retire(names[0])) }  // This may leave just one.
  steps
}

test "a run with every kind of step prints what the model does" (seed: u64) {
  _ = checked_run(wild_steps(seed), seed)
}

test "a run that also retires laptops prints what the model does, or is refused alike" (seed: u64) {
  _ = checked_run(wild_steps(seed, may_retire: true), seed)
}

test "without a restore, a run that retires laptops keeps every edit or is refused" (seed: u64) {
  steps = wild_steps(seed, may_retire: true).map(step => {
    if step is :restore(name, _) { Step.restart(name) } else { step }
  })

  outcome = run(numbered(steps), seed, is_brief: true) catch bad {
    expect steps[bad.number - 1] is :retire(_)
    return
  }

  made = steps.count(step => step is :set(_, _, _) | :unset(_, _))
  expect outcome.output.starts_with("Edits: {made} made, {made} kept, 0 wiped")
  expect outcome.breaches.is_empty()
}

test "the drawn runs that retire laptops reach both endings" {
  outputs = List.filled_by(40, seed => checked_run(wild_steps(u64(seed), true), u64(seed)))
  expect outputs.any(output => output.starts_with("retiring "))
  expect outputs.any(output => output.contains("is retired, and misses a message"))
}

// Laptops keep going back to a few images, so that forks start, grow and are wiped at one place.
fn reimaging_steps(seed: u64) -> List<Step> {
  var rng = random.new(seed), names: List<Text> = ["ann", "bob", "cat", "dan"]
  var steps: List<Step> = [:laptop("ann"), :set("ann", "font", "serif")]
  for image in 0..2 { steps.push(:backup("ann", "{image}")) }
  for name in names[1..] { steps.push(:clone("ann", name)) }
  steps.push(:links(Faults { delay: u32(rng.below(2) * rng.below(8)) }))
  for time in 0..80 {
    rng.shuffle(edit names)
    match rng.below(16) {
      0..=4 => steps.push(:set(names[0], "font", "{time}"))
      5..=9 => steps.push(:sync(names[0], names[1]))
      10..=13 => steps.push(:restore(names[0], "{rng.below(2)}"))
      14 => steps.push(:backup(names[0], "1"))
      else => {
        for name in names { steps.push(:restore(name, "0")) }
        if rng.below(4) > 0 { steps.push(:backup("ann", "1")) }  // No old branch can come back.
      }
    }
  }

  steps
}

test "forks that come and go at one place are each counted once" (seed: u64) {
  _ = checked_run(reimaging_steps(seed), seed)
}

test "a made-up story prints what the model does" (seed: u64) {
  _ = checked_run(story.make_up(Mix { restores: 6, clones: 2 }, seed), seed)
}

test "a story with removals and wrong clocks prints what the model does" (seed: u64, skew: u32) {
  _ = checked_run(story.make_up(Mix { restores: 6, delay: 9, unsets: 10, skew }, seed), seed)
}

test "the drawn runs reach every kind of news" {
  output = List.filled_by(20, seed => checked_run(wild_steps(u64(seed)), u64(seed))).join("")
  for news in [
    "finds a fork before",
    "finds a fork after ann@",
    "rescues ann#",
    "rescues ann@",
    " unset) as ",
    "takes the new identity",
    "a message that's lost",
    "finds a conflict: ann@",
    "has a conflict",
    " unset) hides ",
    "\nConflicts\n",
    "misses a message",
    "with no settings",
    "Edits wiped by a restore",
    "found, 1 wiped by a restore",
  ] {
    expect output.contains(news)
  }
}

// Drawn runs almost never get here. A late message gives bob one branch of a fork, and restores
// wipe the other.
test "an edit can outlive the fork that it was named after" {
  text = """
    laptop ann
    laptop bob
    clone ann early
    set early font 1
    set ann font 2
    sync bob ann
    backup bob monday
    clone ann late
    set late font 3
    sync late bob
    set ann font 4
    sync ann late
    set ann font 5
    links loss 0 repeat 0 delay 100
    sync bob ann
    restore bob monday
    wait 300
    restore ann monday
    restore late monday
    """

  expect checked_run(script.parse(text).map(line => copy line.step), 1).contains(
    "font = 5\n\nConflicts\n    ann@1.6ba285#3 (font = 5) hides ann@1.b8b133#1 (font = 1)\n\n"
      + "Edits: 5 made, 4 kept, 1 wiped by a restore\n"
      + "Forks: 2 found, 1 wiped by a restore\nRescued edits: 3\n"
  )
}

// Nor here. Cat starts a third branch, and a late message takes just that one to bob, who has a
// fourth. So the two forks in the news share no branch, and only cat's disk ties them together.
test "the fork that's listed can join two that were reported" {
  text = """
    laptop ann
    backup ann image
    clone ann bob
    clone ann cat
    set ann font 1
    set bob font 2
    sync ann bob
    sync ann cat
    set cat font 3
    links loss 0 repeat 0 delay 100
    sync bob cat
    restore bob image
    set bob font 4
    wait 40
    cut bob cat
    wait 200
    restore bob image
    """

  (ending, total) = each(
    ("restore ann image\nrestore cat image", "Forks: 2 found, 2 wiped by a restore\n"),
    ("retire ann\nretire bob", "Forks: 1 found\n"),
  )

  steps = script.parse("{text}\n{ending}").map(line => copy line.step)
  expect checked_run(steps, 1).contains(total)
}

test "no name makes a new laptop's identity print like a branch's" (first: Tag) {
  origin = each("ann", "ann@home", "@")
  name = words.identity(Identity { origin, branch: first })
  lines = script.parse("laptop {origin}\nlaptop {name}")

  expect run(lines, 1, is_brief: true) fails BadLine { number: 2, .. }
}

test "any other name is allowed" {
  name = each("ann@home", "ann@2", "ann@2.0", "ann@2.office", "ann@x.b8b133", "2.b8b133", "ann#2")
  expect checked_run([:laptop(name)], 1).contains("{name} is {name}\n")
}
