// What the operator is told to do at one second. All that the page shows or says about working the
// satellite right now comes from here.
import ./planner { Slot }
import ./sky { Sky }

pub type Prompt = not_risen | hidden | stand_by(next: Slot) | work(Slot) | idle | over

// This looks at the sky for itself, and doesn't trust `running` to be up to date. So a tree that
// has just been drawn takes a prompt away at once.
pub fn prompt_at(sky: Sky, running: Slot?, next: Slot?, now: Int) -> Prompt {
  // No job is prompted, and so no transmitting, unless the satellite is above the drawn horizon
  // both as this second begins and as it ends.
  claim if result is :work(_) {
    0 <= now < sky.pass.fixes.size - 1
      and is_above_horizon(sky, now)
      and is_above_horizon(sky, now + 1)
  }

  // The running job is prompted whenever the sky is clear, and no other job ever is.
  claim if running is some(slot) and sky.is_clear(now) { result == :work(slot) }
  claim if result is :work(slot) { running == slot }

  if now < 0 { return :not_risen }
  if now >= sky.pass.seconds() { return :over }
  if not sky.is_clear(now) { return :hidden }
  if running is some(slot) { return :work(slot) }
  if next is some(slot) { :stand_by(slot) } else { :idle }
}

spec fn is_above_horizon(sky: Sky, second: Int) -> Bool {
  direction = sky.pass.fixes[second].direction
  direction.elevation > sky.horizon.heights[direction.azimuth / 10]
}
