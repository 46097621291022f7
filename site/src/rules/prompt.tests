import ./flyby { jobs_of, sky_hidden_in }

test "the prompt follows the satellite across the sky" {
  sky = sky_hidden_in([(101, 200)])
  slot = Slot { job: jobs_of([30, 30])[1], start: 71 }
  expect prompt_at(sky, none, slot, -1) == :not_risen
  expect prompt_at(sky, none, slot, 0) == :stand_by(slot)
  expect prompt_at(sky, slot, none, 100) == :work(slot)
  expect prompt_at(sky, slot, none, 101) == :hidden
  expect prompt_at(sky, none, none, 599) == :idle
  expect prompt_at(sky, slot, none, 600) == :over
}
