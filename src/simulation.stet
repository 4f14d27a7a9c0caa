// Runs a script from start to end, and tells what happened.
import ./events { Event }
import ./ledger { Breach }
import ./report
import ./script { BadLine, Line }
import ./words
import ./world { World }

pub data Outcome { output: Text, breaches: List<Breach> }

pub fn run(lines: [Line], seed: u64, is_brief: Bool) -> Outcome {
  var world = World(seed), output = ""
  for line in lines {
    events = world.run(line.step) catch mistake {
      fail BadLine { number: line.number, reason: words.mistake(mistake) }
    }

    if not is_brief { output.add(timeline_entry(script.format(line.step), events)) }
  }

  last_events = world.settle()
  check_retirements(lines, world)
  if not is_brief {
    output.add(timeline_entry("(the links are mended, and all the laptops meet)", last_events))
    output.add("\n{report.details(world)}")
  }

  output.add(report.totals(world))
  Outcome { output, breaches: world.audit() }
}

// Only a restore may lose an edit. This waits until the world has settled, since a message on its
// way or a backup can still hand a retired laptop's edits on.
fn check_retirements(lines: [Line], world: World) {
  lost = world.ledger.lost_by_retiring()
  for line in lines {
    if line.step is :retire(name) and lost.get(name) is some(change) {
      fail BadLine { number: line.number, reason: words.mistake(:would_lose(name, change)) }
    }
  }
}

fn timeline_entry(heading: Str, events: [Event]) -> Text {
  var entry = "{heading}\n"
  for event in events { entry.add("    {words.event(event)}\n") }
  entry
}
