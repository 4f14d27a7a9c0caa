// Reads and writes scripts, which have one step on each line.
import ./network { Faults, Percent }
import ./step { Offset, Step }

pub data Line { number: Int, step: Step }
pub data BadLine { number: Int, reason: Text }

// How each step is written, for the message about a line that isn't.
const forms: List<Text> = [
  "laptop NAME",
  "set LAPTOP KEY VALUE",
  "unset LAPTOP KEY",
  "sync LAPTOP PEER",
  "backup LAPTOP BACKUP",
  "restore LAPTOP BACKUP",
  "clone LAPTOP NAME",
  "crash LAPTOP",
  "restart LAPTOP",
  "retire LAPTOP",
  "clock LAPTOP OFFSET, from -4294967295 to 4294967295",
  "cut LAPTOP PEER",
  "mend LAPTOP PEER",
  "links loss 0-100 repeat 0-100 delay 0-4294967295",
  "wait 0-4294967295",
  "show LAPTOP",
]

// Skips blank lines, and those that start with #.
pub fn parse(script: Str) -> List<Line> {
  var lines = List<Line>()
  for index, line in script.lines() {
    // Someone else's script mustn't control the terminal when it's printed back. Comments count
    // too, since steps could hide in one behind what an editor shows as a line break.
    if line.chars.any(char => char != '\t' and char.is_unsafe_to_print()) {
      fail BadLine { number: index + 1, reason: "it has a control character" }
    }

    words = line.words().list()
    if words.is_empty() or words[0].starts_with("#") { continue }

    step = parse_step(words) else fail BadLine { number: index + 1, reason: advice(words[0]) }
    lines.push(Line { number: index + 1, step })
  }

  lines
}

fn parse_step(words: [Str]) -> Step? {
  match words {
    ["laptop", name] => :laptop(name)
    ["set", laptop, key, _, ..] => :set(laptop, key, words[3..].join(" "))
    ["unset", laptop, key] => :unset(laptop, key)
    ["sync", laptop, peer] => :sync(laptop, peer)
    ["backup", laptop, backup] => :backup(laptop, backup)
    ["restore", laptop, backup] => :restore(laptop, backup)
    ["clone", laptop, name] => :clone(laptop, name)
    ["crash", laptop] => :crash(laptop)
    ["restart", laptop] => :restart(laptop)
    ["retire", laptop] => :retire(laptop)
    ["clock", laptop, offset] => :clock(laptop, try Offset.of(try offset.to_int()))
    ["cut", laptop, peer] => :cut(laptop, peer)
    ["mend", laptop, peer] => :mend(laptop, peer)
    ["links", "loss", loss, "repeat", repeat, "delay", delay] => :links(Faults {
      loss: try parse_percent(loss),
      repeat: try parse_percent(repeat),
      delay: try parse_ticks(delay),
    })
    ["wait", ticks] => :wait(try parse_ticks(ticks))
    ["show", laptop] => :show(laptop)
    else => none
  }
}

fn parse_percent(word: Str) -> Percent? { Percent.of(try word.to_int()) }

fn parse_ticks(word: Str) -> u32? { u32.of(try word.to_int()) }

fn advice(verb: Str) -> Text {
  form = forms.first_where(each => each.starts_with("{verb} "))
    else return "there's no step called {verb}"

  "expected {form}"
}

pub fn format(step: Step) -> Text {
  match step {
    :laptop(name) => "laptop {name}"
    :set(laptop, key, value) => "set {laptop} {key} {value}"
    :unset(laptop, key) => "unset {laptop} {key}"
    :sync(laptop, peer) => "sync {laptop} {peer}"
    :backup(laptop, backup) => "backup {laptop} {backup}"
    :restore(laptop, backup) => "restore {laptop} {backup}"
    :clone(laptop, name) => "clone {laptop} {name}"
    :crash(laptop) => "crash {laptop}"
    :restart(laptop) => "restart {laptop}"
    :retire(laptop) => "retire {laptop}"
    :clock(laptop, offset) => "clock {laptop} {offset}"
    :cut(laptop, peer) => "cut {laptop} {peer}"
    :mend(laptop, peer) => "mend {laptop} {peer}"
    :links(faults) => "links loss {faults.loss} repeat {faults.repeat} delay {faults.delay}"
    :wait(ticks) => "wait {ticks}"
    :show(laptop) => "show {laptop}"
  }
}
