import test_tabs { css, open_tab, wait }
import ./helpers { add_job, prompt_of, seek, set_equipment }

with test_tabs

test "the first screen shows an example pass, which a tree cuts in two, and offers to rehearse it" {
  tab = open_tab("/")
  expect tab.count(css(".track.clear")) == 2
  expect tab.texts(css(".compass b")) == ["NW", "N", "NE", "E", "SE", "S", "SW"]
  expect tab.texts(css(".pass .badge")) == ["5 jobs", "1 job"]
  tab.click("Rehearse this pass")
  wait(2s)
  expect prompt_of(tab)[0] == "Don't transmit" and tab.is_visible("Rehearsal")
}

test "a phone fits the longest name and the finest frequency" {
  tab = open_tab("/")
  tab.resize(360, 740)
  set_equipment(tab, 1)
  add_job(tab, "W".repeat(60), "Transmit", 20)
  for second in [0, 320, 500] {
    seek(tab, second)
    expect not tab.overflows_horizontally(css("html"))
    expect not tab.overflows_horizontally(css(".radio"))
      and not tab.overflows_horizontally(css(".prompt"))
  }
}

test "saved data that can't be read gives way to the example" {
  tab = open_tab("/")
  tab.store(:local, "prediction", `{"pasted":["nonsense",0]}`)
  tab.store(:local, "horizon", `{"heights":[1,2]}`)
  tab.store(:local, "equipment", `{"radio":{"downlink":437800000,"uplink":145990000,"step":0}}`)
  tab.reload()
  expect tab.count(css(".track.clear")) == 2 and tab.is_visible("Example passes")
  expect tab.texts(css(".radio dd"))[0] == "437.5150 MHz"
}

test "random use never breaks the page" {
  set_time_limit(3m)
  open_tab("/").run_random_steps(80)
}
