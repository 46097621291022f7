import test_tabs { css, open_tab, role, wait }
import ../helpers { flyby_table, open_flyby, paste_table }
import ../rules/flyby { three_rows }

with test_tabs

test "a pasted table is previewed, used and remembered" {
  tab = open_tab("/")
  expect tab.is_visible("Example passes")
  tab.click("Paste passes")
  expect tab.is_disabled("Use this table")
  tab.paste("Predictions", flyby_table())
  found = tab.texts(css(".found li"))
  expect found.size == 2 and found[1].starts_with("Mar 1, 10:41 UTC (10:41")
  expect found[1].ends_with("10:00 long · S to N, up to 53°")
  tab.click("Use this table")
  tab.reload()
  expect tab.texts(css(".pass b")) == ["Pass 1 · Mar 1, 09:01", "Pass 2 · Mar 1, 10:41"]
  expect not tab.is_visible("Example passes")
}

test "a mistake names its line, and canceling keeps the old table" {
  tab = open_flyby()
  tab.click("Paste passes")
  tab.type("Predictions", "10:00 200 5 2000\n10:01 5 200 1900")
  expect tab.texts(role(:alert)) == ["Line 2: The elevation should be from -90 to 90 degrees."]
  expect tab.is_disabled("Use this table")
  tab.click("Cancel")
  tab.click("Paste passes")
  expect tab.value("Predictions") == flyby_table()
}

test "a table can come from a file" {
  tab = open_tab("/")
  tab.click("Paste passes")
  tab.add_file("photo.png", "image/png", [255, 254, 0])
  tab.type(css("input[type=file]"), "photo.png")
  expect tab.texts(role(:alert)) == ["That file isn't plain text."]
  tab.add_file("passes.txt", "text/plain", flyby_table().bytes)
  tab.type(css("input[type=file]"), "passes.txt")
  expect tab.count(css(".found li")) == 2 and tab.count(role(:alert)) == 0
}

test "a shorter table replaces the pass that was chosen" {
  tab = open_tab("/")
  tab.click("Pass 3")
  paste_table(tab, flyby_table())
  expect tab.attribute("Pass 1", "aria-pressed") == "true"
  tab.click("Paste passes")
  tab.click("Use the example")
  expect tab.count(css(".pass")) == 3
}

test "a table that gave way to the example can be put back" {
  tab = open_flyby()
  tab.click("Paste passes")
  tab.click("Use the example")
  tab.click("Put back")
  expect tab.texts(css(".pass b")) == ["Pass 1 · Mar 1, 09:01", "Pass 2 · Mar 1, 10:41"]
}

type Replacement = example | typed | from_file

test "however a table is replaced, Put back restores its text and its day" {
  set_time_limit(2m)
  undated = "09:00:05 200 5 2000\n09:00:08 200 6 1990"
  tab = open_tab("/")
  paste_table(tab, undated)

  // If these rows were read afresh now, they'd be taken for tomorrow's.
  wait(10s)
  tab.click("Paste passes")
  match each(Replacement.all) {
    :example => tab.click("Use the example")
    :typed => {
      tab.type("Predictions", flyby_table())
      tab.click("Use this table")
    }
    :from_file => {
      tab.add_file("passes.txt", "text/plain", flyby_table().bytes)
      tab.type(css("input[type=file]"), "passes.txt")
      tab.click("Use this table")
    }
  }

  expect tab.count(css(".pass")) > 1
  tab.click("Put back")
  tab.reload()
  expect tab.texts(css(".pass b")) == ["Pass 1 · Mar 1, 09:00"]
  tab.click("Paste passes")
  expect tab.value("Predictions") == undated
}

test "putting a table back doesn't lose one that was pasted since" {
  tab = open_flyby()
  tab.click("Paste passes")
  tab.click("Use the example")
  paste_table(tab, "10:00 200 5 2000\n10:01 210 9 1900")
  tab.click("Put back")
  expect tab.count(css(".pass")) == 2
  tab.click("Put back")
  expect tab.texts(css(".pass b")) == ["Pass 1 · Mar 1, 10:00"]
}

test "a table that's refused leaves the present one as it was" {
  tab = open_flyby()
  saved = tab.stored(:local, "prediction")
  tab.click("Paste passes")
  refusals: List<(Text, Text)> = [
    ("09:10:00 10 0.1 2500\n09:20:00 190 0.1 2500", "Add a row at its peak."),
    ("Date: 2027-03-05\n{three_rows}", "Begin each row with its date"),
    ("Observer: Home, Ann Arbor MI\n{three_rows}", "The line says “mi”."),
    ("Time Az El km\n{three_rows}", "No column is named for the distance, so try “Range”."),
    ("Time zone: UTC +02:00\n{three_rows}", "The line says “utc +02:00”."),
    ("09:01:00 PM 172 11 2159", "24-hour clock. The line says “pm”."),
    ("09:01:00;188,1;10,7;2159", "Use decimal points"),
    ("Time Az El Alt SlantRange Doppler(70cm)\n{three_rows}", "so try “Range”."),
    ("09:01 172 11 2159\n09:02 170 13 1750\n09:11 8 11 2159", "Add more rows"),
  ]
  for (text, advice) in refusals {
    tab.type("Predictions", "")
    tab.paste("Predictions", text)
    expect tab.has_text(role(:alert), "Line 1: ") and tab.has_text(role(:alert), advice)
    expect tab.is_disabled("Use this table")
    tab.press_in("Predictions", "enter")
    expect tab.stored(:local, "prediction") == saved
  }

  tab.click("Cancel")
  expect tab.texts(css(".pass b")) == ["Pass 1 · Mar 1, 09:01", "Pass 2 · Mar 1, 10:41"]
}

test "a saved table that's refused today gives way to the example, and is kept to be mended" {
  text = "Time zone: UTC +02:00\n{three_rows}"
  tab = open_tab("/")
  tab.store(:local, "prediction", "\{\"pasted\":[\"{text.replace("\n", "\\n")}\",1803891600]}")
  tab.reload()
  expect tab.has_text(css(".notice"), "Your saved table couldn't be read")
  tab.click("Paste passes")
  expect tab.value("Predictions") == text and tab.has_text(role(:alert), "“utc +02:00”")
}
