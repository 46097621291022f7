import json
import random
import test_tabs { BrowserTab, css, open_tab, role, wait }
import ../helpers {
  add_job, fates, live_at, names, open_flyby, paste_table, prompt_of, set_horizon, wait_until,
}
import ../rules/example
import ../rules/flyby { three_rows }

with test_tabs

const example_radio = "The radio is still the example's. Save yours in Radio and antenna."
const example_horizon = "The horizon is still the example's. Press Sketch your horizon."

fn notice_of(tab: BrowserTab) -> List<Text> { tab.texts(css(".notice li")) }

fn save_radio_unchanged(tab: BrowserTab) {
  tab.click("Radio and antenna")
  tab.click("Save")
}

fn use_example(tab: BrowserTab) {
  tab.click("Paste passes")
  tab.click("Use the example")
}

test "a pasted table has a notice for as long as the radio or the horizon is the example's" {
  tab = open_tab("/")
  expect tab.count(css(".notice")) == 0
  paste_table(tab, three_rows)
  expect notice_of(tab) == [example_radio, example_horizon]
  tab.click("Go live")
  wait(2s)
  expect prompt_of(tab)[0] == "Get ready" and not tab.is_visible("Rehearsal")
  expect notice_of(tab) == [example_radio, example_horizon]
  save_radio_unchanged(tab)
  expect notice_of(tab) == [example_horizon]
  tab.reload()
  expect notice_of(tab) == [example_horizon]

  tab.click("Sketch your horizon")
  tab.click("Clear all")
  expect tab.count(css(".notice")) == 0
  tab.click("Undo")
  expect notice_of(tab) == [example_horizon]
  use_example(tab)
  expect tab.count(css(".notice")) == 0
}

test "the notice is printed once, on the cue sheet" {
  tab = open_tab("/")
  paste_table(tab, three_rows)
  tab.set_printing(true)
  expect tab.texts(css(".cue-sheet .notice li")) == [example_radio, example_horizon]
  expect notice_of(tab).size == 2
}

test "the notice isn't spoken" {
  tab = open_tab("/")
  tab.click("Go live")
  paste_table(tab, three_rows)
  wait(2s)
  expect notice_of(tab).size == 2 and not tab.texts(css("#spoken"))[0].contains("example")
  announced = css("[aria-live], [role=alert], [role=status]")
  expect tab.count(announced) > 0 and tab.count(announced, showing: "example") == 0
}

test "the notice stays until the pen is lifted, so the sky doesn't move under it" {
  tab = open_tab("/")
  paste_table(tab, three_rows)
  save_radio_unchanged(tab)
  tab.click("Sketch your horizon")
  before = tab.bounding_box(css(".canvas"))
  tab.point_at(css(".canvas"), 100.0, 100.0)
  tab.pointer_down()
  tab.point_at(css(".canvas"), 200.0, 100.0)
  expect tab.bounding_box(css(".canvas")) == before
  tab.pointer_up()
  expect tab.count(css(".notice")) == 0
}

type Step = paste | choose_example | save_radio | cancel_radio | clear | undo | switch_mode | reload

// Whose each part is. The table is hers from pasting one until she chooses the example, the radio
// once she has pressed Save, and the horizon while it differs from the example's. The only horizon
// that's drawn here is a flat one.
data Model {
  has_table: Bool = false,
  has_radio: Bool = false,
  has_horizon: Bool = false,
  can_undo: Bool = false,
  is_live: Bool = false,
}

fn Model.take_step(edit self, tab: BrowserTab, step: Step) {
  match step {
    :paste => {
      paste_table(tab, three_rows)
      @has_table = true
    }
    :choose_example => {
      use_example(tab)
      @has_table = false
    }
    :save_radio => {
      save_radio_unchanged(tab)
      @has_radio = true
    }
    :cancel_radio => {
      tab.click("Radio and antenna")
      tab.click("Cancel")
    }
    :clear => if not @has_horizon {
      press_in_sketch(tab, "Clear all")
      (@has_horizon, @can_undo) = (true, true)
    }
    :undo => if @can_undo {
      press_in_sketch(tab, "Undo")
      (@has_horizon, @can_undo) = (false, false)
    }
    :switch_mode => {
      tab.click(if @is_live { "Rehearse" } else { "Go live" })
      @is_live = not @is_live
    }
    :reload => {
      tab.reload()
      @can_undo = false
    }
  }
}

fn press_in_sketch(tab: BrowserTab, button: Str) {
  tab.click("Sketch your horizon")
  tab.click(button)
  tab.click("Finish sketching")
}

fn Model.notice(self) -> List<Text> {
  var lines = List<Text>()
  if @has_table and not @has_radio { lines.push(example_radio) }
  if @has_table and not @has_horizon { lines.push(example_horizon) }
  lines
}

test "whatever is done, the notice names just the parts that could mislead" {
  set_time_limit(2m)
  seed = u32(each(0..24))
  tab = open_tab("/")
  var rng = random.new(seed), model = Model {}
  for _ in 0..16 {
    model.take_step(tab, Step.all[rng.below(Step.all.size)])
    expect notice_of(tab) == model.notice()
  }
}

fn lost(noun: Str, remedy: Str) -> Text {
  "Your saved {noun} couldn't be read, so the example stands in. {remedy}"
}

test "a saved horizon that can't be read has a notice until another is drawn" {
  tab = open_flyby()
  save_radio_unchanged(tab)
  tab.store(:local, "horizon", "\{\"heights\":[901{",0".repeat(359)}]}")
  tab.reload()
  expect notice_of(tab) == [lost("horizon", "Press Sketch your horizon.")]
  set_horizon(tab, 10, 20, 30)
  expect tab.count(css(".notice")) == 0
}

test "a saved table that's now refused has a notice, over the example's passes" {
  tab = open_tab("/")
  rows = `09:10:00 10 0.1 2500\n09:20:00 190 0.1 2500`
  tab.store(:local, "prediction", "\{\"pasted\":[\"{rows}\",1803891600]}")
  tab.reload()
  expect tab.is_visible("Example passes") and tab.count(css(".pass")) == 3
  expect notice_of(tab) == [lost("table", "Press Paste.")]
  tab.click("Paste passes")
  expect tab.has_text(role(:alert), "Add a row at its peak.")
  tab.click("Use the example")
  expect tab.count(css(".notice")) == 0
  tab.click("Put back")
  expect notice_of(tab) == [lost("table", "Press Paste.")]
}

// Each is named for the key that it's saved under. `spoiled` is JSON that breaks one of its rules.
table Saved  | noun: Str      | remedy: Str                        | spoiled: Str {
  prediction | "table"        | "Press Paste."                     | `{"pasted":["nonsense",0]}`
  equipment  | "radio"        | "Save yours in Radio and antenna." | `{"radio":{"step":0}}`
  horizon    | "horizon"      | "Press Sketch your horizon."       | `{"heights":[1,2]}`
  logbook    | "list of jobs" | "Edit the list."                   | `{"jobs":[{"id":1}],"next_id":2}`
}

// The pass is under way, and sinking, so a job starts as soon as the page is live.
const sinking_rows = "09:00:00 90 80 500\n09:02:00 60 70 900\n09:04:00 40 60 1600"

fn save_another(tab: BrowserTab, saved: Saved) {
  match saved {
    :prediction => paste_table(tab, sinking_rows)
    :equipment => save_radio_unchanged(tab)
    :horizon => press_in_sketch(tab, "Clear all")
    :logbook => add_job(tab, "Status", "Listen", 60)
  }
}

test "whatever can't be read is announced, through anything but saving another" {
  set_time_limit(2m)
  saved = each(Saved.all)
  tab = open_tab("/")
  tab.store(:local, saved.name, each(saved.spoiled, "\{", "null"))
  tab.reload()
  announced = [lost(saved.noun, saved.remedy)]
  expect notice_of(tab) == announced
  for other in Saved.all {
    if other != saved { save_another(tab, other) }
  }

  // The page saves things of its own as it goes live, and as the pass begins.
  expect notice_of(tab) == announced
  tab.click("Go live")
  wait(17s)
  expect notice_of(tab) == announced
  for key in ["c", "d"] {
    tab.press(key)
    wait(6s)
    expect notice_of(tab) == announced
  }

  tab.reload()
  expect notice_of(tab) == announced
  save_another(tab, saved)
  expect tab.count(css(".notice")) == 0
  tab.reload()
  expect tab.count(css(".notice")) == 0
}

test "any edit makes a stand-in's jobs the operator's own, but ticking one off doesn't" {
  tab = open_tab("/")
  tab.store(:local, "logbook", "\{")
  tab.reload()
  tab.click("Set the onboard clock is done")
  expect notice_of(tab) == [lost("list of jobs", "Edit the list.")]
  match each("remove", "rename", "move") {
    "remove" => tab.click("Remove Read the battery log")
    "rename" => {
      tab.click("Edit Read the battery log")
      tab.type("Name", "Status")
      tab.click("Save")
    }
    else => {
      for key in ["space", "up", "space"] { tab.press_in("Move Read the battery log", key) }
    }
  }

  tab.reload()
  expect tab.count(css(".notice")) == 0
}

test "a stand-in's job can be done by hand, and the notice stays until a job's form is saved" {
  set_time_limit(2m)
  setup = open_flyby()
  save_radio_unchanged(setup)
  setup.store(:local, "logbook", "\{")
  tab = live_at(setup, 100)
  tab.press("n")
  wait_until(110)
  tab.click("Done")
  tab.reload()
  announced = [lost("list of jobs", "Edit the list.")]
  expect fates(tab).count(fate => fate == "Done") == 1 and notice_of(tab) == announced
  tab.click("Edit Read the battery log")
  tab.click("Cancel")
  expect notice_of(tab) == announced
  tab.click("Edit Read the battery log")
  tab.click("Save")
  expect notice_of(tab).is_empty()
  tab.reload()
  expect notice_of(tab).is_empty()
}

test "an edit that was begun on another list makes a stand-in her own only if it takes effect" {
  (id, press, is_made) = each(
    (9, "Save", false),
    (9, "Remove Photo", false),
    (1, "Put back", false),
    (9, "Put back", true),
  )
  tab = open_tab("/")
  job = "\{\"id\":{id},\"name\":\"Photo\",\"kind\":\"listen\",\"seconds\":61}"
  tab.store(:local, "logbook", "\{\"jobs\":[{job}],\"next_id\":10}")
  if press == "Save" { tab.click("Edit Photo") }
  if press == "Put back" { tab.click("Remove Photo") }

  // Another tab has found the list unreadable, and has saved a stand-in, whose ids are 1 to 6.
  stand_in = json.encode(example.jobs()).replace(`"is_stand_in":false`, `"is_stand_in":true`)
  tab.store(:local, "logbook", stand_in, is_heard: false)
  tab.click(press)
  expect tab.count(role(:dialog)) == 0
  tab.reload()
  expect names(tab).has("Photo") == is_made and notice_of(tab).is_empty() == is_made
}

test "the longest notice and the prompt are both in sight, on a phone or a laptop" {
  set_time_limit(2m)
  (width, height) = each((320, 568), (360, 640), (1280, 720))
  tab = open_tab("/")
  tab.resize(width, height)
  for saved in Saved.all { tab.store(:local, saved.name, saved.spoiled) }
  tab.reload()
  for mode in ["Rehearse", "Go live"] {
    tab.click(mode)
    (notice, prompt) = (tab.bounding_box(css(".notice")), tab.bounding_box(css(".prompt")))
    expect notice_of(tab).size == 4 and not tab.overflows_horizontally(css("html"))
    expect 0.0 <= notice.y and notice.y + notice.height <= prompt.y
    expect prompt.y + prompt.height <= F64(height)
  }
}

test "what's saved in one tab takes the notice from another" {
  set_time_limit(2m)
  (tab, other) = (open_tab("/"), open_tab("/"))
  for saved in Saved.all { tab.store(:local, saved.name, saved.spoiled) }
  for index, saved in Saved.all {
    wait(1s)
    expect notice_of(other) == Saved.all[index..].map(it => lost(it.noun, it.remedy))
    save_another(tab, saved)
  }

  wait(1s)
  expect other.count(css(".notice")) == 0
}

test "a tab that missed the saving of a new list doesn't call that list a stand-in" {
  tab = open_tab("/")
  tab.store(:local, "logbook", "\{")
  tab.reload()
  own = `{"jobs":[{"id":2,"name":"Status","kind":"listen","seconds":60}],"next_id":3}`
  tab.store(:local, "logbook", own, is_heard: false)
  tab.click("Set the onboard clock is done")
  expect tab.count(css(".job")) == 1 and tab.count(css(".notice")) == 0
}
