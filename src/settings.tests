import ./samples { change_at }

fn settings_of(changes: [Change]) -> Settings {
  var settings = Settings()
  for change in changes { settings.apply(change) }
  settings
}

test "the later edit wins, in either order" {
  earlier = change_at(:start("ann"), 2, stamp: 1, value: "dark")
  later = change_at(:start("ann"), 1, stamp: 2, value: "light")

  expect settings_of([earlier, later]).value("theme") == "light"
  expect settings_of([later, earlier]).value("theme") == "light"
  expect settings_of([later]).value("font") is none
}

test "a tie is broken the same way in either order" {
  dark = change_at(:start("ann"), 1, value: "dark")
  light = change_at(:start("ann"), 2, value: "light")

  expect settings_of([dark, light]) == settings_of([light, dark])
}
