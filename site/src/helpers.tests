// What the page tests share. Their clock starts at 09:00:00 UTC on 2027-03-01.
import test_tabs { BrowserTab, css, open_tab, wait }
import ./rules/flyby { flyby_row }
import ./rules/job { Kind }
import ./speaker { Speaker }

// When the flyby's first pass begins, in seconds since 1970.
pub const flyby_start = 1_803_891_660

// The flyby twice, at 09:01 and at 10:41. It's nearest five minutes in, due east and 53.1° up.
// `later_east` moves the second pass.
pub fn flyby_table(later_east: F64 = 300.0) -> Text {
  var text = ""
  for (hour, first_minute, east) in [(9, 1, 300.0), (10, 41, later_east)] {
    for minute in 0..=10 {
      row = flyby_row(minute * 60, east: east)
      text.add(
        "2027-03-01 {hour}:{first_minute + minute}:00 {row.azimuth} {row.elevation} {row.km}\n"
      )
    }
  }

  text
}

pub fn paste_table(tab: BrowserTab, text: Str) {
  tab.click("Paste passes")
  tab.type("Predictions", "")
  tab.paste("Predictions", text)
  tab.click("Use this table")
}

// A page with the flyby's table, and no trees or jobs.
pub fn open_flyby() -> BrowserTab {
  tab = open_tab("/")
  tab.store(:local, "horizon", "\{\"heights\":[{List.filled(360, "0").join(",")}]}")
  tab.store(:local, "logbook", `{"jobs":[],"next_id":1}`)
  paste_table(tab, flyby_table())
  tab
}

pub fn set_horizon(tab: BrowserTab, from: Int, to: Int, height: Int) {
  tab.click("Sketch your horizon")
  tab.type("From bearing", "{from}")
  tab.type("clockwise to", "{to}")
  tab.type("height", "{height}")
  tab.click("Set")
  tab.click("Finish sketching")
}

pub fn add_job(tab: BrowserTab, name: Str, kind: Str, seconds: Int) {
  tab.click("Add a job")
  tab.type("Name", name)
  tab.type("Kind", kind)
  tab.type("Expected seconds", "{seconds}")
  tab.click("Save")
}

pub fn set_wait(tab: BrowserTab, name: Str, awaited: Str) {
  tab.click("Edit {name}")
  tab.type("Waits for", awaited)
  tab.click("Save")
}

pub fn switch_every_pass(tab: BrowserTab, name: Str) {
  tab.click("Edit {name}")
  tab.click("Every pass")
  tab.click("Save")
}

// What's filled in on a job's form. `waits_for` is another job's name.
pub data JobForm {
  name: Text,
  kind: Kind,
  seconds: Int,
  waits_for: Text? = none,
  is_every_pass: Bool = false,
}

// Together, these two are centered on the flyby's peak at 09:06:00. So Status runs from second 250
// to 310, and Command from 315 to 351.
pub const status = JobForm { name: "Status", kind: :listen, seconds: 60 }
pub const command = JobForm { name: "Command", kind: :transmit, seconds: 36 }

// Request and then Photo run from seconds 250 and 290. By itself, Photo runs from second 270.
pub const request = JobForm { name: "Request", kind: :transmit, seconds: 35 }
pub const photo = JobForm { name: "Photo", kind: :listen, seconds: 61 }

pub const reply = JobForm { name: "Reply", kind: :listen, seconds: 61, waits_for: "Request" }
pub const wake = JobForm { name: "Wake", kind: :transmit, seconds: 35, is_every_pass: true }
pub const beacon = JobForm { name: "Beacon", kind: :listen, seconds: 61, is_every_pass: true }

// The flyby with these jobs, in this order. The waits come last, since one may name a later job.
pub fn open_with(jobs: [JobForm]) -> BrowserTab {
  tab = open_flyby()
  for job in jobs {
    add_job(tab, job.name, job.kind.verb, job.seconds)
    if job.is_every_pass { switch_every_pass(tab, job.name) }
  }

  for job in jobs {
    if job.waits_for is some(awaited) { set_wait(tab, job.name, awaited) }
  }

  tab
}

pub fn seek(tab: BrowserTab, second: Int) { tab.type("Seconds into the pass", "{second}") }

// The order, the title and the detail on the big card.
pub fn prompt_of(tab: BrowserTab) -> List<Text> { tab.texts(css(".order, .prompt h2, .detail")) }

// Sets up a radio for 437.800 MHz down and 145.990 MHz up, and an antenna that may be 20° off.
pub fn set_equipment(tab: BrowserTab, step: Int) {
  tab.click("Radio and antenna")
  tab.type("Downlink in MHz", "437.8")
  tab.type("Uplink in MHz", "145.99")
  tab.type("Tuning step in Hz", "{step}")
  tab.type("Degrees that the antenna may be off", "20")
  tab.click("Save")
}

// Waits until the page's clock is half way through this second of the flyby's first pass.
pub fn wait_until(second: Int) {
  target = Moment.from_ms((flyby_start + second) * 1000 + 500)
  wait(target - Clock.now())
}

pub fn names(tab: BrowserTab) -> List<Text> { tab.texts(css(".job b")) }
pub fn fates(tab: BrowserTab) -> List<Text> { tab.texts(css(".fate")) }

// The cue sheet's lines for these topics, as in "09:05:30 Listen Photo, for 1:01". Without any, it
// gives the lines that call a job.
pub fn calls(tab: BrowserTab, topics: [Str] = ["Listen", "Transmit"]) -> List<Text> {
  cells = tab.texts(css(".cues .time, .cues .topic, .cues .call"))
  cells.chunks(3).filter(line => topics.has(line[1])).map(line => line.join(" "))
}

// The percentage that an element's own style gives for a property, such as "width".
pub fn percent_of(tab: BrowserTab, target: Str, property: Str) -> F64? {
  style = try tab.attribute(target, "style")
  (try style.cut_text("{property}: ").1).cut('%').0.to_float()
}

// Closes the tab, and opens a new one at this second, so that the page needn't run until then.
pub fn reopen_at(tab: BrowserTab, second: Int) -> BrowserTab {
  tab.close()
  wait_until(second)
  open_tab("/")
}

// Reopens the page and goes live just before this second, so that a job can start in it.
pub fn live_at(tab: BrowserTab, second: Int) -> BrowserTab {
  later = reopen_at(tab, second - 1)
  later.click("Go live")
  wait_until(second)
  later
}

// A voice that says everything in no time.
pub data QuickSpeaker {}

pub QuickSpeaker is Speaker {
  fn say(self, _words: Str) {}
  fn hush(self) {}
  fn is_speaking(self) -> Bool { false }
  fn next_report(self) -> Speaker.next_report { :timed_out }
}
