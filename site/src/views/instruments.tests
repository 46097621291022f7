import test_tabs { css }
import ../helpers { flyby_table, open_flyby, paste_table, seek, set_equipment }

with test_tabs

test "the radio's card calls each step, and says which way to turn" {
  tab = open_flyby()
  set_equipment(tab, 5000)
  tab.reload()
  expect tab.texts(css(".radio dd")) == ["437.810 MHz", "145.985 MHz"]
  seek(tab, 280)
  expect tab.texts(css(".radio h2, .radio dd, .radio .next"))
    == ["Radio", "437.805 MHz", "145.990 MHz", "Next step in 0:03"]
  seek(tab, 283)
  expect tab.texts(css(".radio h2, .radio dt, .radio dd"))
    == ["Tune the radio", "Downlink down 1 step", "437.800 MHz", "Uplink", "145.990 MHz"]

  // The picture's top is 13,143 Hz high, so steps of 5000 Hz are 19 apart. Second 283 is at 47.2.
  steps = tab.attribute(css(".doppler .steps"), "d") else ""
  expect steps.starts_with("M0 12H")
    and steps.contains("V31H47.2V50H")
    and steps.ends_with("V88H100")
  seek(tab, 600)
  expect tab.texts(css(".radio dd, .radio .next"))
    == ["437.790 MHz", "145.995 MHz", "No more steps"]
}

test "every frequency on the card is a multiple of an awkward step" {
  tab = open_flyby()
  step = each(6250, 8333)
  set_equipment(tab, step)
  for second in 0..=600 by 40 {
    seek(tab, second)
    shown = tab.texts(css(".radio dd")).map(text => text.trim_suffix(" MHz").to_float() else 0.5)
    expect shown.size == 2 and shown.all(it => (it * 1.0e6).round().to_int_clamped() % step == 0)
  }
}

test "the antenna's card aims ahead of the satellite" {
  tab = open_flyby()
  set_equipment(tab, 5000)

  // The flyby begins at 171.9° and 10.7° up. The next notch on its way, 155° and 25°, is 21° from
  // there.
  expect tab.texts(css(".antenna dd")) == ["160° S", "25°"]
  expect (tab.attribute(css(".beam"), "cx"), tab.attribute(css(".beam"), "cy")) == ("22.2", "61.1")

  // At second 244 it's at 142.6° and 39° up, and so just over 20° from that aim.
  expect tab.texts(css(".antenna .next")) == ["In 4:09: 120° SE, up 50°"]
  seek(tab, 244)
  expect tab.texts(css(".antenna h2, .antenna dd")) == ["Move the antenna", "120° SE", "50°"]
  seek(tab, 300)
  expect tab.attribute(css(".dot"), "cx") == "36.9"
  seek(tab, 600)
  expect tab.texts(css(".antenna .next")) == ["No more moves"]
}

test "another pass has its own calls" {
  tab = open_flyby()
  paste_table(tab, flyby_table(later_east: -600.0))
  set_equipment(tab, 5000)
  tab.click("Pass 2")
  expect tab.texts(css(".cues .time"))[0] == "10:41:00"

  // It's to the west and further off, so 20 seconds before its peak the shift is only 1948 Hz.
  seek(tab, 280)
  expect tab.texts(css(".radio dd"))[0] == "437.800 MHz"
  expect tab.texts(css(".antenna dd"))[0].ends_with("W")
}

test "equipment that makes no sense is refused, and the old is kept" {
  tab = open_flyby()
  before = tab.texts(css(".radio dd"))
  (field, text, advice) = each(
    ("Downlink in MHz", "437505", "The downlink"),
    ("Uplink in MHz", "", "The uplink"),
    ("Tuning step in Hz", "0", "The step"),
    ("Degrees that the antenna may be off", "4", "The antenna"),
  )
  tab.click("Radio and antenna")
  tab.type(field, text)
  tab.click("Save")
  expect tab.texts(css("dialog [role=alert]"))[0].starts_with(advice)
  tab.click("Cancel")
  expect tab.texts(css(".radio dd")) == before
}
