import random
import ./flyby { any_jobs, any_sky, any_waiting_jobs, jobs_of, sky_hidden_in, with_waits }

// Each planned job's id, and its start.
fn planned(hidden: [(Int, Int)], lengths: [Int], from: Int = 0) -> List<(Int, Int)> {
  plan(sky_hidden_in(hidden), jobs_of(lengths), from).map(slot => (slot.job.id, slot.start))
}

test "jobs are centered on the nearest point, in order and five seconds apart" {
  expect planned([], [61]) == [(1, 270)]
  expect planned([], [60, 36]) == [(1, 250), (2, 315)]
  expect planned([], []).is_empty()
}

test "once the peak is past, sooner is stronger" {
  expect planned([], [60], from: 400) == [(1, 400)]
}

test "a block ends ten seconds short of the trees, if it can" {
  expect planned([(281, 600)], [60]) == [(1, 211)]
  expect planned([(0, 216), (281, 600)], [60]) == [(1, 216)]
}

test "a job that's one second too long is left out, and a shorter one takes its place" {
  expect planned([(0, 220), (281, 600)], [61]) == [(1, 220)]
  expect planned([(0, 220), (281, 600)], [62, 20]) == [(2, 251)]
  expect planned([(0, 220), (281, 600)], [30, 26]) == [(1, 220), (2, 255)]
  expect planned([(0, 220), (281, 600)], [30, 27]) == [(1, 241)]
  expect planned([], [60], from: 540) == [(1, 540)] and planned([], [60], from: 541).is_empty()
}

test "jobs use both sides of a mast, and the first has the stronger side" {
  expect planned([(289, 304)], [60, 60]) == [(2, 219), (1, 304)]
}

test "a weak stretch is used when the strong one is full" {
  expect planned([(101, 250), (351, 600)], [100, 50]) == [(2, 41), (1, 250)]
}

test "a third stretch is used when two others are full" {
  hidden = [(0, 100), (161, 200), (261, 300), (361, 600)]
  expect planned(hidden, [60, 60, 60]) == [(3, 100), (2, 200), (1, 300)]
}

test "a lesser job before a thin mast doesn't crowd out the first job beyond it" {
  // The stretches are 89 and 61 seconds long, and the mast hides three.
  hidden = [(0, 200), (289, 292), (353, 600)]
  expect planned(hidden, [61, 89]) == [(1, 292)]
  expect planned(hidden, [61, 87]) == [(2, 200), (1, 292)]
  expect planned(hidden, [59, 89]) == [(2, 200), (1, 294)]
}

test "the first job that can fit always does, and none is planned twice" (
  trees: List<(u8, u8)>,
  lengths: List<u8>,
) {
  (sky, jobs) = (any_sky(trees), any_jobs(lengths))
  ids = plan(sky, jobs, 0).map(slot => slot.job.id)
  expect Set.of(ids).size == ids.size
  first = jobs.first_where(job => sky.stretches.any(it => job.seconds <= it.end - it.start))
  if first is some(job) { expect ids.has(job.id) } else { expect ids.is_empty() }
}

// Stretches that are parted by thin masts, and for each a job that nearly or just fills it.
fn tight_pass(seed: u32) -> (Sky, List<Job>) {
  var rng = random.new(seed), end = 2 * (50 + rng.below(100))
  var hidden: List<(Int, Int)> = [(0, end)], lengths = List<Int>()
  for _ in 0..2 + rng.below(3) {
    length = 21 + 2 * rng.below(20)
    start = end + length
    end = start + 3 + 2 * rng.below(2)
    hidden.push((start, end))
    lengths.push(length - rng.below(4))
  }

  hidden.push((end - 1, 600))
  rng.shuffle(edit lengths)
  (sky_hidden_in(hidden), jobs_of(lengths))
}

test "between thin masts, no job loses its place to those below it in the list" (seed: u32) {
  (sky, jobs) = tight_pass(seed)
  all = plan(sky, jobs, 0)
  for index, job in jobs {
    if plan(sky, jobs[..index + 1], 0).any(slot => slot.job == job) {
      expect all.any(slot => slot.job == job)
    }
  }
}

test "the plan doesn't change while the operator waits for it" (
  trees: List<(u8, u8)>,
  lengths: List<u8>,
) {
  (sky, jobs) = (any_sky(trees), any_jobs(lengths))
  slot = next_slot(sky, jobs, 0) else return
  for from in [slot.start / 2, slot.start - 1, slot.start] {
    expect next_slot(sky, jobs, from) == slot
  }
}

fn planned_with(hidden: [(Int, Int)], lengths: [Int], links: [(Int, Int)]) -> List<(Int, Int)> {
  jobs = with_waits(jobs_of(lengths), links)
  plan(sky_hidden_in(hidden), jobs, 0).map(slot => (slot.job.id, slot.start))
}

test "a job is planned after the one that it waits for, which picks just ahead of it" {
  expect planned_with([], [61, 35], [(1, 2)]) == [(2, 250), (1, 290)]
  expect planned_with([(0, 250), (351, 600)], [61, 61, 35], [(1, 3)]) == [(3, 250), (1, 290)]
}

test "a job is left out with the one that it waits for, directly or not" {
  expect planned_with([], [700, 30, 30, 61], [(2, 1), (3, 2)]) == [(4, 270)]
}

test "a chain settles for a weaker signal to be planned whole, or else goes as far as it can" {
  hidden = [(0, 100), (161, 270), (335, 600)]
  expect planned_with(hidden, [35, 61], []) == [(2, 100), (1, 283)]
  expect planned_with(hidden, [35, 61], [(2, 1)]) == [(1, 116), (2, 270)]
  expect planned_with(hidden, [35, 61, 61], [(2, 1), (3, 2)]) == [(1, 116), (2, 270)]
  expect planned_with(hidden, [35, 66], [(2, 1)]) == [(1, 283)]
}

test "a job that's too long for the pass doesn't part a chain" {
  hidden = [(0, 100), (161, 270), (335, 600)]
  expect planned_with(hidden, [35, 66, 61], [(3, 1)]) == [(1, 116), (3, 270)]
}

test "a chain gives up no more signal than it has to" {
  hidden = [(0, 20), (81, 100), (161, 270), (335, 600)]
  expect planned_with(hidden, [35, 61], [(2, 1)]) == [(1, 116), (2, 270)]
}

test "a job that two others wait for makes way for both" {
  hidden = [(0, 50), (201, 250), (351, 600)]
  expect planned_with(hidden, [35, 61, 61], [(2, 1), (3, 1)]) == [(1, 90), (3, 130), (2, 270)]
}

test "a job that doesn't fit takes no others out with it but those that wait on it" {
  expect planned_with([], [35, 700, 61], [(2, 1), (3, 1)]) == [(1, 250), (3, 290)]
}

test "a chain takes neither the place nor the stretch of a job that picked before it" {
  hidden = [(0, 100), (161, 270), (335, 600)]
  expect planned_with(hidden, [61, 35, 61], [(3, 2)]) == [(2, 116), (1, 270)]
  expect planned_with(hidden, [35, 61, 61], [(3, 1)]) == [(2, 100), (1, 283)]
}

// How many of these jobs can run in this order. It reads the sky second by second, and shares no
// code with the planner.
fn most_in_order(sky: Sky, jobs: [Job]) -> Int {
  var count = 0, clear_for = 0
  for second in 0..600 {
    clear_for = if clear_for < 0 or sky.is_clear(second) { clear_for + 1 } else { 0 }
    if jobs.get(count)?.seconds == clear_for { (count, clear_for) = (count + 1, -5) }
  }

  count
}

test "a chain that picks first goes just as far as it could in order" (seed: u32) {
  var rng = random.new(seed)
  for _ in 0..10 {
    (sky, loose) = if rng.below(2) == 0 {
      tight_pass(u32(rng.below(1_000_000)))
    } else {
      trees = List.filled_by(6, _ => (u8(rng.below(256)), u8(rng.below(256))))
      (any_sky(trees), any_jobs(List.filled_by(8, _ => u8(rng.below(256)))))
    }

    length = 1 + rng.below(loose.size)
    jobs = with_waits(loose, List.filled_by(length - 1, link => (link + 2, link + 1)))

    // The chain's last job is at the top of the list, and the rest of it at the bottom.
    listed = jobs[length - 1..].list() + jobs[..length - 1].reversed()
    expect plan(sky, listed, 0).count(slot => slot.job.id <= length)
      == most_in_order(sky, jobs[..length])
  }
}

test "with waits too, the plan doesn't change while the operator waits for it" (seed: u32) {
  var rng = random.new(seed)
  for _ in 0..10 {
    pairs = List.filled_by(12, _ => (u8(rng.below(256)), u8(rng.below(256))))
    sky = any_sky(pairs[..6])
    jobs = any_waiting_jobs(List.filled_by(6, _ => u8(rng.below(256))), pairs[6..])
    slot = next_slot(sky, jobs, 0) else continue
    for from in [slot.start / 2, slot.start - 1, slot.start] {
      expect next_slot(sky, jobs, from) == slot
    }
  }
}

test "a job doesn't give up signal for one that's crowded out later, and then change its mind" {
  sky = sky_hidden_in([(15, 60), (63, 66), (237, 362), (529, 600)])
  jobs = with_waits(jobs_of([19, 59, 109, 20, 42, 228]), [(1, 4), (3, 4), (5, 1), (6, 3)])
  slot = next_slot(sky, jobs, 0) else panic("a job fits")
  for from in 0..=slot.start { expect next_slot(sky, jobs, from) == slot }
}
