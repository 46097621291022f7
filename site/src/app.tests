import test_tabs { css, open_tab, wait }
import ./helpers {
  add_job, flyby_start, open_flyby, paste_table, prompt_of, seek, set_equipment, set_horizon,
}
import ./rules/flyby { flyby_row }

with test_tabs

test "the first screen shows an example pass, which a tree cuts in two, and offers to rehearse it" {
  tab = open_tab("/")
  expect tab.count(css(".track.clear")) == 2
  expect tab.texts(css(".compass b")) == ["NW", "N", "NE", "E", "SE", "S", "SW"]
  expect tab.texts(css(".pass .badge")) == ["5 jobs", "1 job"]
  tab.click("Rehearse this pass")
  wait(2s)
  expect prompt_of(tab)[0] == "Don't transmit" and tab.is_visible("Rehearsal")
}

test "a phone fits the longest name and the finest frequency" {
  set_time_limit(2m)
  tab = open_tab("/")
  tab.resize(360, 740)
  set_equipment(tab, 1)
  add_job(tab, "W".repeat(60), "Transmit", 20)
  for second in [0, 320, 500] {
    seek(tab, second)
    expect not tab.overflows_horizontally(css("html"))
    expect not tab.overflows_horizontally(css(".radio"))
      and not tab.overflows_horizontally(css(".prompt"))
  }
}

test "saved data that can't be read gives way to the example" {
  tab = open_tab("/")
  tab.store(:local, "prediction", `{"pasted":["nonsense",0]}`)
  tab.store(:local, "horizon", `{"heights":[1,2]}`)
  tab.store(:local, "equipment", `{"radio":{"downlink":437800000,"uplink":145990000,"step":0}}`)
  tab.reload()
  expect tab.count(css(".track.clear")) == 2 and tab.is_visible("Example passes")
  expect tab.texts(css(".radio dd"))[0] == "437.5150 MHz"
}

test "a saved logbook in which a job has two turns gives way to the example" {
  turns = each(1, 2)
  job = `{"id":1,"name":"Status","kind":"listen","seconds":60}`
  turn = "\{\"slot\":\{\"job\":{job},\"start\":0},\"end\":60,\"outcome\":\"unfinished\"}"
  contact = "\{\"turns\":[{List.filled(turns, turn).join(",")}]}"
  tab = open_tab("/")
  tab.store(
    :local,
    "logbook",
    "\{\"jobs\":[{job}],\"next_id\":2,\"visit\":\{\"contact\":{contact}}}",
  )
  tab.reload()
  expect tab.count(css(".job")) == if turns == 1 { 1 } else { 6 }
}

test "random use never breaks the page" {
  set_time_limit(3m)
  open_tab("/").run_random_steps(80)
}

// Forty flybys, two hours apart, with a row for every five seconds.
fn largest_table() -> Text {
  var text = ""
  for pass in 0..40 {
    for second in 0..=600 by 5 {
      (row, at) = (flyby_row(second), 9 * 3600 + 60 + pass * 7200 + second)
      numbers = [row.azimuth, row.elevation, row.km].map(it => it.to_fixed(1)).join(" ")
      text.add("2027-03-0{1 + at / 86_400} {at / 3600 % 24}:{at / 60 % 60}:{at % 60} {numbers}\n")
    }
  }

  text
}

test "the largest table takes a long list of jobs, a few on each pass" {
  set_time_limit(2m)
  tab = open_flyby()
  saved = List.filled_by(
    30,
    n => "\{\"id\":{n},\"name\":\"Job {n}\",\"kind\":\"listen\",\"seconds\":100}",
  )
  tab.store(:local, "logbook", "\{\"jobs\":[{saved.join(",")}],\"next_id\":30}")
  paste_table(tab, largest_table())
  seek(tab, 300)
  set_horizon(tab, 200, 210, 30)
  expect tab.count(css(".pass")) == 40
  expect tab.texts(css(".pass .badge")) == List.filled(6, Text("5 jobs"))
}

// A watch that stays at whichever second of the flyby's first pass it's set to.
shared type StoppedWatch { second: Int = -60 }

fn StoppedWatch.set(edit self, second: Int) { @second = second }

StoppedWatch is Watch {
  fn seconds(self) -> Int { flyby_start + @second }
}

test "the prompts follow the device's clock when it leaps, either way"
    with Watch = StoppedWatch {} {
  tab = open_flyby()
  add_job(tab, "Command", "Transmit", 36)

  // The satellite is behind this tree from second 342 to 374.
  set_horizon(tab, 30, 44, 80)
  tab.click("Go live")
  for (second, order) in [
    (290, "Transmit now"),
    (-30, "Get ready"),
    (200, "Stand by"),
    (290, "Transmit now"),
    (350, "Don't transmit"),
    (400, "In view"),
  ] {
    Watch.set(second)
    wait(1s)
    expect prompt_of(tab)[0] == order
  }
}

test "Start now goes by the device's clock, even if that has leapt since the page last read it"
    with Watch = StoppedWatch {} {
  tab = open_flyby()
  add_job(tab, "Command", "Transmit", 36)
  set_horizon(tab, 30, 44, 80)
  tab.click("Go live")
  Watch.set(100)
  wait(1s)
  Watch.set(350)
  tab.click(css(".job button", text: "Start now"))
  expect tab.is_visible("The satellite is behind your horizon.")
  expect prompt_of(tab)[0] != "Transmit now"
}
