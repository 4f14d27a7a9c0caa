const every_step = """
  laptop ann
  set ann wallpaper misty hills
  unset ann wallpaper
  sync ann bob
  backup ann monday
  restore ann monday
  clone ann twin
  crash ann
  restart ann
  retire ann
  clock ann -4294967295
  clock ann 4294967295
  cut ann bob
  mend ann bob
  links loss 100 repeat 0 delay 4294967295
  wait 0
  show ann
  """

test "every step is written as it was read" {
  expect parse(every_step).map(line => format(line.step)).join("\n") == every_step
}

test "comments, blank lines and extra spaces are skipped, but lines keep their numbers" {
  expect parse("# a story\r\n\r\n  set\tann  color #fff \r\n")
    == [Line { number: 3, step: :set("ann", "color", "#fff") }]
}

test "a wrong line is refused with advice" {
  expect parse("\nreboot ann") fails BadLine { number: 2, reason: "there's no step called reboot" }
  expect parse("set ann theme") fails BadLine { number: 1, reason: "expected set LAPTOP KEY VALUE" }
  expect parse("unset ann theme dark") fails BadLine {
    number: 1,
    reason: "expected unset LAPTOP KEY",
  }
}

test "a number that's out of range is refused" {
  line = each(
    "links loss 101 repeat 0 delay 0",
    "links loss 0 repeat -1 delay 0",
    "links loss 0 repeat 0 delay soon",
    "wait 4294967296",
    "clock ann 4294967296",
    "clock ann -4294967296",
    "clock ann 1.5",
  )
  expect parse(line) fails BadLine { number: 1, .. }
}

test "a control character is refused" {
  expect parse("laptop {Char(27)}[2J") fails BadLine {
    number: 1,
    reason: "it has a control character",
  }
}

test "lines that end in CR alone aren't run together" {
  script = each("# a story\rlaptop ann\r", "set ann font 12\rset ann volume 3")
  expect parse(script) fails BadLine { number: 1, reason: "it has a control character" }
}

test "no control character is let through anywhere, but for a tab or a line's ending" {
  char = Char(u8(each(0..160)))
  line = each("_wait 1", "wait_1", "wait 1_ ", "set ann font 1_2", "# a_story", " _ ")
  if char is ' '..='~' | '\t' | '\n' { return }

  expect parse("laptop ann\r\n{line.replace("_", "{char}")}\r\n") fails BadLine {
    number: 2,
    reason: "it has a control character",
  }
}
