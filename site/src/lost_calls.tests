// What the page does about calls that the browser won't speak.
import random
import test_tabs { BrowserTab, css, wait }
import ./helpers { live_at, open_flyby, open_with, request, set_equipment, wait_until }
import ./speaker { Speaker, Trouble }

with test_tabs, Speaker = FickleSpeaker {}

// A voice that loses every call while it has a trouble, and otherwise says each in no time.
shared type FickleSpeaker {
  trouble: Trouble? = none,
  latest: Trouble? = none,
  has_news: Bool = false,
}

fn FickleSpeaker.set_trouble(edit self, trouble: Trouble?) { @trouble = trouble }
fn FickleSpeaker.why_latest_was_lost(self) -> Trouble? { @latest }

FickleSpeaker is Speaker {
  fn say(edit self, _words: Str) { (@latest, @has_news) = (@trouble, true) }
  fn hush(edit self) { @has_news = false }
  fn is_speaking(self) -> Bool { false }

  fn next_report(edit self) -> Speaker.next_report {
    if not replace(edit @has_news, false) { return :timed_out }
    if @latest is some(why) { :lost(why) } else { :spoken }
  }
}

const asking = "The voice needs a press. Tap or click anywhere, or press a key."
const failing = "The voice isn't working. Watch the screen for the calls."
const all_calls = "Transmit now. Request. Antenna 160, up 25. Downlink 437.8100. Uplink 145.9875."

fn message(tab: BrowserTab) -> Text { tab.texts(css(".voice-trouble")).join(" ") }
fn said() -> List<Text> { Speaker.say.calls.map(call => call.args.words) }

// Request is started at second 100, with the voice on.
fn open_in_request() -> BrowserTab {
  setup = open_with([request])
  set_equipment(setup, 2500)
  setup.click("Voice")
  tab = live_at(setup, 100)
  tab.press("n")
  tab
}

type Press = title | key | button | drag

test "after a reload the voice asks for a press, and any press gets all of the present calls" {
  set_time_limit(2m)
  tab = open_in_request()
  wait_until(110)
  Speaker.set_trouble(:needs_press)
  tab.reload()
  press = each(Press.all)
  if press == :drag { tab.click("Sketch your horizon") }
  wait_until(120)
  expect message(tab) == asking
  Speaker.set_trouble(none)
  before = said().size
  match press {
    :title => tab.click(css("h1"))
    :key => tab.press("x")
    :button => tab.click("Help")
    :drag => {
      tab.finger_down(css(".canvas"), 100, 100)
      tab.finger_move(css(".canvas"), 200, 100)
      tab.finger_up()
    }
  }

  wait(300ms)
  expect said()[before..] == [all_calls] and message(tab) == ""
}

test "a key that the browser doesn't count as a press leaves the voice asking, even in a dialog" {
  set_time_limit(2m)
  tab = open_in_request()
  Speaker.set_trouble(:needs_press)
  tab.reload()
  tab.click("Add a job")
  tab.press("shift")
  wait(300ms)
  expect message(tab) == asking
  Speaker.set_trouble(none)
  tab.press_in("Name", "x")
  expect said().last() == all_calls and message(tab) == ""
}

test "a voice that fails is said not to work until it speaks, and it then leaves nothing out" {
  set_time_limit(2m)
  tab = open_in_request()
  Speaker.set_trouble(:not_working)
  tab.reload()
  tab.click(css("h1"))
  Speaker.set_trouble(none)
  wait_until(134)
  expect message(tab) == failing
  wait_until(135)
  expect said().last() == all_calls.replace("Request.", "Request. Time is up.")
  expect message(tab) == ""
}

test "a call that's lost in a paused rehearsal is made up for on going live" {
  set_time_limit(2m)
  setup = open_flyby()
  set_equipment(setup, 2500)
  tab = live_at(setup, 100)
  tab.click("Rehearse")
  Speaker.set_trouble(:not_working)
  tab.click("Voice")
  expect message(tab) == failing
  Speaker.set_trouble(none)
  tab.click("Go live")
  expect said() == ["Voice on.", all_calls.replace("Transmit now. Request.", "In view. Stand by.")]
  expect message(tab) == ""
}

type Step = wait | click | key | switch_voice | end_job | reload | refuse | break_down | recover

test "whatever happens, there's a message just while the voice is on and its latest call was lost" {
  set_time_limit(2m)
  var rng = random.new(each(0..6)), is_on = true
  tab = open_in_request()
  for _ in 0..40 {
    match Step.all[rng.below(Step.all.size)] {
      :wait => wait(6s)
      :click => tab.click(css("h1"))
      :key => tab.press("x")
      :switch_voice => {
        tab.click("Voice")
        is_on = not is_on
      }
      :end_job => tab.press("d")
      :reload => tab.reload()
      :refuse => Speaker.set_trouble(:needs_press)
      :break_down => Speaker.set_trouble(:not_working)
      :recover => Speaker.set_trouble(none)
    }

    expect message(tab) == match Speaker.why_latest_was_lost() {
      some(:needs_press) if is_on => asking
      some(:not_working) if is_on => failing
      else => ""
    }
  }
}

test "the message is in sight with the prompt and moves no button, on a phone or a laptop" {
  set_time_limit(2m)
  (width, height) = each((320, 568), (360, 640), (1280, 720))
  tab = open_in_request()
  tab.resize(width, height)
  done = tab.bounding_box("Done")
  Speaker.set_trouble(:needs_press)
  tab.reload()
  box = tab.bounding_box(css(".voice-trouble"))
  expect tab.bounding_box("Done") == done and not tab.overflows_horizontally(css("html"))
  expect done.y + done.height <= box.y and box.y + box.height <= F64(height)
}
