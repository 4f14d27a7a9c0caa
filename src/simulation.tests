import random
import ./change { Identity, Tag }
import ./model
import ./network { Faults }
import ./step { Step }
import ./story { Mix }

// A heading, and the lines under it. Those are sorted, since the model doesn't give their order.
// It does give each conflict's exact place.
data Entry { heading: Text, lines: List<Text> = [], conflicts: List<(Int, Text)> = [] }

fn Entry.new(heading: Str, lines: [Text]) -> Entry {
  var entry = Entry { heading, lines: lines.sorted() }
  for at, line in lines {
    if line.contains(" hides ") { entry.conflicts.push((at, line)) }
  }

  entry
}

fn entries_of(output: Str) -> List<Entry> {
  var entries = List<Entry>()
  for line in output.lines() {
    if line.strip_prefix("    ") is some(news) {
      entries[entries.size - 1].lines.push(news)
    } else if not line.is_empty() {
      entries.push(Entry { heading: line })
    }
  }

  entries.map(entry => Entry(entry.heading, entry.lines))
}

fn numbered(steps: [Step]) -> List<Line> {
  List.filled_by(steps.size, at => Line { number: at + 1, step: steps[at] })
}

// Returns the output or the mistake's reason, after comparing all of it with the model's.
pub fn checked_run(steps: [Step], seed: u64) -> Text {
  told = model.play(steps, seed)
  if told.mistake is some((at, reason)) {
    expect run(numbered(steps), seed, is_brief: false) fails BadLine { number: at + 1, reason }
    return reason
  }

  var headings = steps.map(step => script.format(step))
  headings.push("(the links are mended, and all the laptops meet)")
  headings.append(told.sections.keys())
  bodies = told.timeline + told.sections.values()
  expected =
    List.filled_by(headings.size, at => Entry(headings[at], bodies[at])) + entries_of(told.totals)

  outcome = run(numbered(steps), seed, is_brief: false)
  entries = entries_of(outcome.output)
  for at, entry in expected { expect entries.get(at) == entry }
  expect entries.size == expected.size and outcome.breaches.is_empty()
  outcome.output
}

// The kinds of step that are drawn, and how often each is.
table Draw    | weight: Int {
  set         | 5
  unset       | 2
  sync        | 7
  backup      | 1
  restore     | 2
  add_laptop  | 1
  crash       | 1
  cut         | 1
  mend        | 2
  links       | 1
  wait        | 1
  show        | 1
  close_clock | 2
  far_clock   | 1
  restart     | 1
  retire      | 1
}

// Unlike a story, this restores any laptop from any backup, copies disks that are off, and changes
// the links while messages are on their way.
fn wild_steps(seed: u64, may_retire: Bool = false) -> List<Step> {
  var rng = random.new(seed), names: List<Text> = ["ann", "bob"], off = Set<Text>()
  var steps: List<Step> = [:laptop("ann"), :laptop("bob"), :backup("ann", "0"), :backup("bob", "1")]
  kinds = Draw.all.filter(kind => may_retire or kind != :retire)
  draws = kinds.flat_map(kind => List.filled(kind.weight, kind))
  for time in 0..135 {
    rng.shuffle(edit names)
    (name, peer) = (copy names[0], copy names[1])
    step: Step = match draws[rng.below(draws.size)] {
      :set if not off.has(name) =>
        :set(name, "key{rng.below(3)}", "{if rng.below(2) == 0 { time } else { 0 }}")
      :unset if not off.has(name) => :unset(name, "key{rng.below(3)}")
      :sync if not off.has(name) => :sync(name, peer)
      :backup => :backup(name, "{rng.below(2)}")
      :restore => :restore(name, "{rng.below(2)}")
      :add_laptop if names.size < 5 => if rng.below(4) == 0 {
        :laptop("pc{time}")
      } else {
        :clone(name, "pc{time}")
      }
      :crash => :crash(name)
      :cut => :cut(name, peer)
      :mend => :mend(name, peer)
      :links =>
        :links(Faults { loss: rng.below(40), repeat: rng.below(101), delay: u32(rng.below(12)) })
      :wait => :wait(u32(rng.below(6)))
      :show => :show(name)
      :close_clock => :clock(name, rng.between(-20, 20))  // Close enough for stamps to tie.
      :far_clock => :clock(name, rng.between(-1, 1) * 4_294_967_295)
      :retire => {
        // Most users move to a clone first, or few runs would get past their retires.
        if names.size == 2 or rng.below(3) > 0 {
          steps.push(:clone(name, "pc{time}"))
          names.push("pc{time}")
        }

        :retire(name)
      }
      // A restart also takes the place of a step that can't happen now.
      :restart | :set | :unset | :sync | :add_laptop => :restart(name)
    }

    match step {
      :laptop(added) | :clone(_, added) => names.push(added)
      :crash(_) => off.add(name)
      :retire(_) => names.retain(each => each != name)
      :restart(_) | :restore(_, _) => off.swap_remove(name)
      else => {}
    }

    steps.push(step)
  }

  if may_retire and rng.below(4) == 0 { steps.push(:retire(names[0])) }  // This may leave just one.
  steps
}

test "a run with every kind of step prints what the model does" (seed: u64) {
  _ = checked_run(wild_steps(seed), seed)
}

test "a run that also retires laptops prints what the model does, or is refused alike" (seed: u64) {
  _ = checked_run(wild_steps(seed, may_retire: true), seed)
}

test "without a restore, a run that retires laptops keeps every edit or is refused" (seed: u64) {
  steps = wild_steps(seed, may_retire: true).map(step => {
    if step is :restore(name, _) { Step.restart(name) } else { step }
  })

  outcome = run(numbered(steps), seed, is_brief: true) catch bad {
    expect steps[bad.number - 1] is :retire(_)
    return
  }

  made = steps.count(step => step is :set(_, _, _) | :unset(_, _))
  expect outcome.output.starts_with("Edits: {made} made, {made} kept, 0 wiped")
  expect outcome.breaches.is_empty()
}

test "the drawn runs that retire laptops reach both endings" {
  outputs = List.filled_by(40, seed => checked_run(wild_steps(u64(seed), true), u64(seed)))
  expect outputs.any(output => output.starts_with("retiring "))
  expect outputs.any(output => output.contains("is retired, and misses a message"))
}

test "a made-up story prints what the model does" (seed: u64) {
  _ = checked_run(story.make_up(Mix { restores: 6, clones: 2 }, seed), seed)
}

test "a story with removals and wrong clocks prints what the model does" (seed: u64, skew: u32) {
  _ = checked_run(story.make_up(Mix { restores: 6, delay: 9, unsets: 10, skew }, seed), seed)
}

test "the drawn runs reach every kind of news" {
  output = List.filled_by(20, seed => checked_run(wild_steps(u64(seed)), u64(seed))).join("")
  for news in [
    "finds a fork before",
    "finds a fork after ann@",
    "rescues ann#",
    "rescues ann@",
    " unset) as ",
    "takes the new identity",
    "a message that's lost",
    "finds a conflict: ann@",
    "has a conflict",
    " unset) hides ",
    "\nConflicts\n",
    "misses a message",
    "with no settings",
    "Edits wiped by a restore",
    "found, 1 wiped by a restore",
  ] {
    expect output.contains(news)
  }
}

test "no name makes a new laptop's identity print like a branch's" (first: Tag) {
  origin = each("ann", "ann@home", "@")
  name = words.identity(Identity { origin, branch: first })
  lines = script.parse("laptop {origin}\nlaptop {name}")

  expect run(lines, 1, is_brief: true) fails BadLine { number: 2, .. }
}

test "any other name is allowed" {
  name = each("ann@home", "ann@2", "ann@2.0", "ann@2.office", "ann@x.b8b133", "2.b8b133", "ann#2")
  expect checked_run([:laptop(name)], 1).contains("{name} is {name}\n")
}
