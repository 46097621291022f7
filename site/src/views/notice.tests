import test_tabs { BrowserTab, css, open_tab, wait }
import ../helpers { paste_table, prompt_of }
import ../rules/flyby { three_rows }

with test_tabs

const example_radio = "The radio is still the example's. Save yours in Radio and antenna."
const example_horizon = "The horizon is still the example's. Press Sketch your horizon."

fn notice_of(tab: BrowserTab) -> List<Text> { tab.texts(css(".notice li")) }

fn save_radio_unchanged(tab: BrowserTab) {
  tab.click("Radio and antenna")
  tab.click("Save")
}

fn use_example(tab: BrowserTab) {
  tab.click("Paste passes")
  tab.click("Use the example")
}

test "a pasted table has a notice for as long as the radio or the horizon is the example's" {
  tab = open_tab("/")
  expect tab.count(css(".notice")) == 0
  paste_table(tab, three_rows)
  expect notice_of(tab) == [example_radio, example_horizon]
  tab.click("Go live")
  wait(2s)
  expect prompt_of(tab)[0] == "Get ready" and not tab.is_visible("Rehearsal")
  expect notice_of(tab) == [example_radio, example_horizon]
  save_radio_unchanged(tab)
  expect notice_of(tab) == [example_horizon]
  tab.reload()
  expect notice_of(tab) == [example_horizon]

  tab.click("Sketch your horizon")
  tab.click("Clear all")
  expect tab.count(css(".notice")) == 0
  tab.click("Undo")
  expect notice_of(tab) == [example_horizon]
  use_example(tab)
  expect tab.count(css(".notice")) == 0
}

test "the notice is printed once, on the cue sheet" {
  tab = open_tab("/")
  paste_table(tab, three_rows)
  tab.set_printing(true)
  expect tab.texts(css(".cue-sheet .notice li")) == [example_radio, example_horizon]
  expect notice_of(tab).size == 2
}
