import test_tabs { BrowserTab, css, open_tab, wait }
import ../helpers { open_flyby, set_horizon }

with test_tabs

fn clear_time(tab: BrowserTab) -> Text { tab.texts(css(".pass small"))[0].split_text(" · ")[1] }

// The flyby's picture faces east, so its left edge is at 270°.
fn pixel_of(tab: BrowserTab, azimuth: F64, height: F64) -> (F64, F64) {
  box = tab.bounding_box(css(".canvas"))
  (box.width * (azimuth + 90.0) / 360.0, box.height * (90.0 - height) / 90.0)
}

fn point_to(tab: BrowserTab, azimuth: F64, height: F64) {
  (x, y) = pixel_of(tab, azimuth, height)
  tab.point_at(css(".canvas"), x, y)
}

test "a measured wall shortens the clear time, and Undo takes it back" {
  tab = open_flyby()
  expect clear_time(tab) == "10:00 clear"
  set_horizon(tab, 0, 360, 45)
  expect clear_time(tab) == "1:14 clear"
  tab.click("Sketch your horizon")
  tab.click("Clear all")
  tab.click("Clear all")
  expect clear_time(tab) == "10:00 clear"
  tab.click("Undo")
  tab.reload()
  expect clear_time(tab) == "1:14 clear"
}

test "the skyline is drawn at the bearing that was given" {
  tab = open_flyby()
  set_horizon(tab, 272, 273, 30)
  expect (tab.attribute(css(".skyline"), "d") else "").starts_with("M0 90V90h1V90h1V60h1V60h1V90h1")
}

test "Undo can't erase what another tab has drawn" {
  tab = open_flyby()
  set_horizon(tab, 200, 210, 30)
  set_horizon(open_tab("/"), 0, 360, 45)
  wait(1s)
  tab.click("Sketch your horizon")
  expect clear_time(tab) == "1:14 clear" and tab.is_disabled("Undo")
}

test "a measurement that's half filled or out of range can't be set" {
  tab = open_flyby()
  tab.click("Sketch your horizon")
  tab.type("From bearing", "10")
  tab.type("clockwise to", "20")
  expect tab.is_disabled("Set")
  tab.type("height", "91")
  expect tab.is_disabled("Set") and tab.is_disabled("Undo")
}

test "a stroke draws a tree where the pointer went, as one step" {
  tab = open_flyby()
  tab.click("Sketch your horizon")
  point_to(tab, 45.5, 70.0)
  tab.pointer_down()
  point_to(tab, 134.5, 70.0)
  expect tab.texts(css(".hint")) == ["Azimuth 134°, height 70°"]

  // From 135° to 45° the flyby covers 600 km, which takes 86 seconds.
  expect clear_time(tab) == "8:34 clear" and tab.count(css(".track.clear")) == 2
  tab.pointer_up()
  point_to(tab, 20.0, 80.0)
  expect clear_time(tab) == "8:34 clear"
  tab.click("Undo")
  expect clear_time(tab) == "10:00 clear" and tab.is_disabled("Undo")
}

test "an interrupted touch draws nothing, and a second finger is ignored" {
  tab = open_flyby()
  tab.click("Sketch your horizon")
  (left, top) = pixel_of(tab, 45.5, 70.0)
  (right, _) = pixel_of(tab, 134.5, 70.0)
  tab.finger_down(css(".canvas"), left, top)
  tab.finger_move(css(".canvas"), right, top)
  tab.finger_down(css(".canvas"), right + 60.0, top, finger: 2)
  tab.finger_move(css(".canvas"), right + 90.0, top, finger: 2)
  expect clear_time(tab) == "8:34 clear"
  tab.cancel_touch()
  expect clear_time(tab) == "10:00 clear" and tab.is_disabled("Undo")
}
