import test_tabs { css, open_tab, wait }
import ./helpers {
  QuickSpeaker, command, open_with, reopen_at, seek, set_equipment, set_horizon, status, wait_until,
}

test "a live pass is called aloud, down to the warning before the trees"
    with test_tabs, Speaker = QuickSpeaker {} {
  set_time_limit(2m)
  tab = open_with([command])
  set_equipment(tab, 25_000)
  set_horizon(tab, 0, 44, 80)
  tab.click("Voice")
  tab.click("Go live")
  wait_until(345)
  expect Speaker.say.calls.map(call => call.args.words) == [
    "Voice on.",
    "Get ready. Antenna 160, up 25. Downlink 437.800. Uplink 145.975.",
    "In view. Stand by.",
    "Uplink 146.000.",
    "Antenna 120, up 50.",
    "Transmit now. Command.",
    "Antenna 60, up 50.",
    "Time is up.",
    "Hidden soon. Finish up.",
    "Hidden. Don't transmit.",
  ]
}

// A voice that never gets to the end of what it's saying.
data SlowSpeaker {}

SlowSpeaker is Speaker {
  fn say(self, _words: Str) {}
  fn hush(self) {}
  fn is_speaking(self) -> Bool { true }
  fn next_report(self) -> Speaker.next_report { :timed_out }
}

test "only a new prompt cuts in on the voice, and pausing silences it"
    with test_tabs, Speaker = SlowSpeaker {} {
  tab = open_with([status, command])
  set_equipment(tab, 25_000)
  seek(tab, 240)
  tab.click("Voice")
  tab.click("Play")

  // The antenna's move at second 244 has to wait for the job at second 250.
  wait(2100ms)
  expect Speaker.say.calls.map(call => call.args.words)[1..] == [
    "In view. Stand by. Antenna 160, up 25. Downlink 437.800. Uplink 146.000.",
    "Listen now. Status. Antenna 120, up 50. Downlink 437.800. Uplink 146.000.",
  ]
  hushes = Speaker.hush.calls.size
  tab.click("Pause")
  expect Speaker.hush.calls.size == hushes + 1
}

// A voice that goes on until it's hushed, which is how a test lets it finish.
shared type PatientSpeaker { is_busy: Bool = false }

PatientSpeaker is Speaker {
  fn say(edit self, _words: Str) { @is_busy = true }
  fn hush(edit self) { @is_busy = false }
  fn is_speaking(self) -> Bool { @is_busy }
  fn next_report(self) -> Speaker.next_report { :timed_out }
}

test "a call that had to wait is said as soon as the voice is free"
    with test_tabs, Speaker = PatientSpeaker {} {
  set_time_limit(2m)
  setup = open_with([status, command])
  set_equipment(setup, 25_000)
  tab = reopen_at(setup, 240)
  tab.click("Voice")
  tab.click("Go live")

  // The antenna's move is at second 244, and no card changes from then until second 250.
  wait_until(246)
  expect openings() == ["Voice on", "In view"]
  Speaker.hush()
  wait_until(247)
  expect openings()[2..] == ["Antenna 120, up 50"]
}

test "the trees cut in on a busy voice that said to transmit"
    with test_tabs, Speaker = SlowSpeaker {} {
  set_time_limit(2m)
  setup = open_with([command])
  set_horizon(setup, 0, 44, 80)
  tab = reopen_at(setup, 300)
  tab.click("Voice")
  tab.click("Go live")
  wait_until(341)
  expect openings()[1..] == ["In view", "Transmit now", "Transmit now"]
  expect Speaker.say.calls[3].args.words.contains("Hidden soon. Finish up.")
  wait_until(342)
  expect openings()[4..] == ["Hidden"]
}

// The first sentence of each thing that has been said.
fn openings() -> List<Text> {
  Speaker.say.calls.map(call => Text(call.args.words.cut('.').0))
}

test "turning the voice off cuts it off" with test_tabs, Speaker = PatientSpeaker {} {
  tab = open_with([status, command])
  seek(tab, 320)
  tab.click("Voice")
  tab.click("Play")
  expect openings() == ["Voice on", "Transmit now"] and Speaker.is_speaking()
  tab.click("Voice")
  expect not Speaker.is_speaking()
}

test "with the voice off, only screen readers are told, and only while time runs"
    with test_tabs, Speaker = QuickSpeaker {} {
  tab = open_with([status, command])
  seek(tab, 249)
  expect not tab.has_text(css("#spoken"), "Stand by")
  tab.click("Play")
  expect tab.has_text(css("#spoken"), "Stand by")
  wait(300ms)
  expect tab.texts(css("#spoken")) == ["Listen now. Status."]
  expect Speaker.say.calls.is_empty()
}

test "with the voice off, screen readers don't wait for whatever else the browser is saying"
    with test_tabs, Speaker = SlowSpeaker {} {
  tab = open_with([status, command])
  set_equipment(tab, 25_000)
  seek(tab, 243)
  tab.click("Play")
  wait(300ms)
  expect tab.texts(css("#spoken")) == ["Antenna 120, up 50."]
}

test "the browser's own voice can be turned on and off" with test_tabs {
  tab = open_tab("/")
  tab.click("Voice")
  tab.click("Play")
  wait(2s)
  tab.reload()
  expect tab.attribute("Voice", "aria-pressed") == "true"
  tab.click("Voice")
  expect tab.attribute("Voice", "aria-pressed") == "false"
}

test "the browser's own voice isn't silent after a reload without the page saying so"
    with test_tabs {
  tab = open_tab("/")
  tab.click("Voice")
  tab.click("Go live")
  tab.reload()
  wait(2s)
  expect tab.has_text(css(".prompter"), "The voice needs a press.")
}
