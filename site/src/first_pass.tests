// The steps that README.md gives a newcomer. If this has to change, change them too.
import test_tabs { css, open_tab, wait }
import ./helpers { add_job, calls, names, paste_table, prompt_of, set_equipment }

with test_tabs

const pasted = """
  Time      Az   El  Range
  09:01:00  172  11  2159
  09:06:00   90  53   500
  09:11:00    8  11  2159
  """

test "the README's first pass runs as shown, at any time of any day" {
  set_time_limit(2m)

  // That's before the pass, during it, after it, just after midnight, and in another year.
  wait(each(0s, 6m, 3h, 15h + 10m, 400 * 24h))
  tab = open_tab("/")
  paste_table(tab, pasted)
  set_equipment(tab, 5000)
  for button in ["Sketch your horizon", "Clear all", "Finish sketching"] { tab.click(button) }
  expect names(tab).size == 6
  for name in names(tab) { tab.click("Remove {name}") }
  add_job(tab, "Greeting", "Transmit", 40)

  expect prompt_of(tab)[..2] == ["Get ready", "Rises in 0:05"]
  tab.click("Skip ahead")
  expect prompt_of(tab)[..2] == ["Stand by", "Next job in 0:05"]
  tab.click("Play")
  wait(1100ms)
  expect tab.texts(css(".clock b")) == ["09:05:40"]
  expect prompt_of(tab) == ["Transmit now", "Greeting", "0:40 left"]
  expect calls(tab, topics: ["Horizon", "Antenna", "Radio", "Listen", "Transmit", "Record"]) == [
    "09:01:00 Horizon In view for 10:00",
    "09:01:00 Antenna 160° S, up 25°",
    "09:01:00 Radio Downlink 437.810, uplink 145.985",
    "09:04:46 Radio Downlink 437.805, uplink 145.990",
    "09:05:04 Antenna 120° SE, up 50°",
    "09:05:40 Transmit Greeting, for 0:40",
    "09:05:43 Radio Downlink 437.800, uplink 145.990",
    "09:06:02 Antenna 60° NE, up 50°",
    "09:06:19 Radio Downlink 437.795, uplink 145.990",
    "09:06:58 Antenna 20° N, up 25°",
    "09:07:20 Radio Downlink 437.790, uplink 145.995",
    "09:11:00 Horizon Hidden. Don't transmit",
  ]
}
