// The help at the bottom of the screen.
import system { FakeDisk }
import extra/tui
import ./app { App }
import ./driver { Driver, down, escape, left, right, screen_after }
import ./fixtures { reworked, sample }

with Fs, Disk, FileInfo, FileControl = FakeDisk.new()

test "the help says how to finish typing" {
  expect screen_after("/").contains("enter finish typing")
}

test "the help fits in two rows of 80 columns" {
  keys = each("", "/", "/zz\r", "/C-401\r\r", "/R-202\r\r", "/R-202\ra", "s", "w")
  expect screen_after(keys, sample(), 80).lines()[21].starts_with("╰")
}

// The last two rows of a screen of 80 columns, which have to be all of the help.
fn help_on(frame: tui.Frame) -> List<Text> {
  lines = frame.text().lines()
  expect lines[21].starts_with("╰") and not lines[22..].any(line => line.contains("…"))
  lines[22..].map(line => Text(line.trim()))
}

test "the longest help is for a repacked carton that's marked bad" {
  var driver = Driver.new(reworked())
  expect help_on(driver.press("/C-405\rb\r{left}{down.repeat(3)}")) == [
    "left to source  right forward  enter trace  g good  u unmark  a affected cartons",
    "/ find  s shared sources  w weight flags  q quit  escape back",
  ]
}

test "the longest help on a list of cartons has room for d" {
  var driver = Driver.new(reworked())
  expect help_on(driver.press("/D-302\ra{down.repeat(4)}b"))[0]
    == "p print  d print by batch  enter trace  g good  u unmark  a affected cartons"
}

test "the help only offers to choose a lot if there's a choice" {
  var driver = Driver.new(reworked())
  (keys, expected) = each(("/C-40", "up and down choose a lot"), ("/C-401", ""), ("/zz", ""))
  expect help_on(driver.press(keys)) == [expected, "enter finish typing"]
}

const keys_and_help: List<(Text, Text)> = [
  (left, "left to source"),
  (right, "right forward"),
  ("\r", "enter trace"),
  ("b", "b bad"),
  ("g", "g good"),
  ("u", "u unmark"),
  ("a", "a affected cartons"),
  ("p", "p print"),
  ("d", "d print by batch"),
  ("/", "/ find"),
  ("s", "s shared sources"),
  ("w", "w weight flags"),
  (escape, "escape back"),
]

fn does_something(key: Str, app: App) -> Bool {
  var driver = Driver.of(app)
  _ = driver.press(key)
  after = driver.app
  (after.page, after.marks, after.is_typing) != (app.page, app.marks, app.is_typing)
    or after.printing != app.printing
}

test "on every row of every page, the help fits and offers just the keys that do something" {
  keys = each(
    "/C-41\r",
    "/zz\r",
    "/Y-104\r\r",
    "/D-305\r\r",
    "/C-412\rb\r",
    "/C-405\r{each("b", "g", "u")}{each("\r", "\r{left}", "a")}",
    "/D-304\ra",
    "s",
    "/C-412\rbs",
    "w",
  )

  var driver = Driver.new(reworked())
  _ = driver.press(keys)
  for row in 0..max(driver.app.rows().size, 1) {
    driver.app.selected = row
    offered = help_on(driver.draw()).join("  ").split_text("  ").list()
    for (key, help) in keys_and_help { expect offered.has(help) == does_something(key, driver.app) }
  }
}
