// Fits jobs into the strongest part of a pass.
//
// Each job in turn goes to the clear stretch where it would get the most signal, so those at the
// top of the list have first pick. A stretch's jobs run one after another, in the list's order, and
// that block slides to where the satellite is strongest. A job that waits for another picks after
// it, and from its stretch or a later one. So an awaited job looks ahead, and settles for a weaker
// stretch if more of its chain can follow it from there.
import ./job { Job }
import ./sky { Sky }
import ./waits { chain_length, pick_order }

// Time between two jobs, to catch breath and hear the next prompt.
pub const changeover_seconds = 5

// Where there's room, a block ends this long before the trees, in case a job runs over.
const cushion_seconds = 10

pub data Slot { job: Job, start: Int }

pub fn Slot.end(self) -> Int { @start + @job.seconds }

// What's left of a clear stretch, with the first job and the total length of the block that's in
// it.
data Room { start: Int, end: Int, first: Job? = none, block: Int = 0 }

// The id of the job that this one is still waiting for. That's either one of `jobs`, which are to
// do, or one of `missed`, which won't get done on this pass.
pub fn still_awaited(job: Job, jobs: [Job], missed: [Int]) -> Int? {
  id = try job.waits_for
  if missed.has(id) or jobs.any(it => it.id == id) { id } else { none }
}

// The job to do next and when to start it, no sooner than `from`.
pub fn next_slot(sky: Sky, jobs: [Job], from: Int, missed: [Int] = []) -> Slot? {
  claim if result is some(slot) {
    jobs.has(slot.job) and slot.start >= from and sky.fits(slot.start, slot.job.seconds)
  }

  claim if result is some(slot) { still_awaited(slot.job, jobs, missed) is none }

  // Nothing is planned only if no job that's free to start would fit what's left of any stretch.
  claim if result is none {
    every job in jobs {
      still_awaited(job, jobs, missed) is not none
        or every stretch in sky.stretches { job.seconds > stretch.end - max(stretch.start, from) }
    }
  }

  // The same, said of the sky itself and not of the stretches that were found in it.
  claim if result is none {
    every job in jobs {
      still_awaited(job, jobs, missed) is not none or not sky.has_room(from, job.seconds)
    }
  }

  rooms = share_out(sky, jobs, from, missed)
  room = rooms.first_where(it => it.first is not none) else return none
  job = try room.first
  latest = max(room.start, room.end - room.block - cushion_seconds)
  Slot { job, start: strongest_start(sky, room.start, latest, room.block) }
}

// Returns a room for each of the sky's stretches, with the jobs shared out among them.
fn share_out(sky: Sky, jobs: [Job], from: Int, missed: [Int]) -> List<Room> {
  claim are_sound(result, sky, jobs, from) and starts_free(result, jobs, missed)
  claim if result.all(room => room.first is none) {
    every job in jobs {
      still_awaited(job, jobs, missed) is not none
        or every room in result { not room.can_take(job) }
    }
  }

  var rooms = sky.stretches.map(it => Room { start: max(it.start, from), end: it.end })
  var room_of = Map<Int, Size>(), earliest: Size = 0, chain_end = 0

  // A job that's too long for the whole pass mustn't come between the links of a chain.
  order = pick_order(jobs).filter(job => sky.stretches.any(it => job.seconds <= it.end - it.start))
  for position, job in order {
    // A job that waits is only put in or after a room that has a job, so it never comes first.
    invariant are_sound(rooms, sky, jobs, from) and starts_free(rooms, jobs, missed)
    invariant every _, index in room_of { index < rooms.size and rooms[index].first is not none }
    invariant if position < chain_end {
      earliest < rooms.size and rooms[earliest].first is not none
    }

    invariant if rooms.all(room => room.first is none) {
      every passed in order[..position] {
        still_awaited(passed, jobs, missed) is not none
          or every room in rooms { not room.can_take(passed) }
      }
    }

    if position >= chain_end {
      awaited = still_awaited(job, jobs, missed)
      earliest = if awaited is some(id) { room_of.get(id) else continue } else { 0 }
      chain_end = position + chain_length(order[position..])
    }

    // The chain ends where it stops fitting, and the jobs beyond that pick for themselves.
    choice = strongest_room(sky, rooms, job, earliest, order[position + 1..chain_end])
    chain_end = position + 1 + (choice?.followers else 0)
    index = choice?.index else continue
    rooms[index].add(job)
    room_of[job.id] = index
    earliest = index
  }

  rooms
}

// Each room is what's left of its stretch, and its block fits in it.
spec fn are_sound(rooms: [Room], sky: Sky, jobs: [Job], from: Int) -> Bool {
  rooms.size == sky.stretches.size and every index, room in rooms {
    room.start == max(sky.stretches[index].start, from)
      and room.end == sky.stretches[index].end
      and if room.first is some(job) {
        jobs.has(job) and job.seconds <= room.block <= room.end - room.start
      }
  }
}

// The very first job isn't waiting for another.
spec fn starts_free(rooms: [Room], jobs: [Job], missed: [Int]) -> Bool {
  every index, room in rooms {
    if room.first is some(job) and still_awaited(job, jobs, missed) is not none {
      any earlier in 0..index { rooms[earlier].first is not none }
    }
  }
}

fn Room.block_with(self, job: Job) -> Int {
  if @first is none { job.seconds } else { @block + changeover_seconds + job.seconds }
}

fn Room.can_take(self, job: Job) -> Bool { @block_with(job) <= @end - @start }

fn Room.add(edit self, job: Job) {
  @block = @block_with(job)
  if @first is none { @first = job }
}

// A room for a job, and how many jobs of its chain could follow it from there.
data Choice { index: Size, followers: Size }

// Of the rooms from `earliest` on that can take the job, and let the most of its chain follow, the
// one where its seconds would bring in the most signal.
fn strongest_room(sky: Sky, rooms: [Room], job: Job, earliest: Size, chain: [Job]) -> Choice? {
  claim if result is some(it) {
    earliest <= it.index < rooms.size and rooms[it.index].can_take(job)
  }

  // A job is turned down only if no room can take it without pushing out one that's been placed.
  claim if result is none {
    every index in earliest..rooms.size { is_crowded_out(rooms, index, job) }
  }

  // So while none has been placed, it's turned down only for its own length.
  claim if result is none and rooms.all(room => room.first is none) {
    every index in earliest..rooms.size { not rooms[index].can_take(job) }
  }

  var best: Choice? = none, best_gain = 0
  for index, room in rooms {
    if index < earliest or not room.can_take(job) or not all_fit_with(rooms, index, job) {
      continue
    }

    block = room.block_with(job)
    gain =
      (most_signal(sky, room, block) - most_signal(sky, room, room.block)) / (block - room.block)
    followers = count_followers(rooms, index, job, chain)
    if best is some(it) and (followers, gain) <= (it.followers, best_gain) { continue }
    (best, best_gain) = (Choice { index, followers }, gain)
  }

  best
}

// How many of the chain's jobs fit in their order, once the job has joined the chosen room. Each
// takes the earliest room that it can, which leaves the most for the rest.
fn count_followers(rooms: [Room], chosen: Size, job: Job, chain: [Job]) -> Size {
  if chain.is_empty() { return 0 }
  var trial = rooms.list(), index = chosen, count = 0
  trial[index].add(job)
  while index < trial.size and chain.get(count) is some(next) {
    if all_fit_with(trial, index, next) {
      trial[index].add(next)
      count += 1
    } else {
      index += 1
    }
  }

  count
}

// However the blocks are timed, they can't all run once the job has joined the chosen room.
spec fn is_crowded_out(rooms: [Room], chosen: Int, job: Job) -> Bool {
  every starts: List<Int> { not is_timetable(starts, rooms, chosen, job) }
}

// With these starts, each block lies within its room, and a changeover after those before it.
spec fn is_timetable(starts: [Int], rooms: [Room], chosen: Int, job: Job) -> Bool {
  starts.size == rooms.size and every index, room in rooms {
    if block_in(rooms, index, chosen, job) is some(block) {
      room.start <= starts[index]
        and starts[index] + block <= room.end
        and every earlier in 0..index {
          if block_in(rooms, earlier, chosen, job) is some(before) {
            starts[earlier] + before + changeover_seconds <= starts[index]
          }
        }
    }
  }
}

// The length of a room's block once the job has joined the chosen one, or none if it has no jobs.
spec fn block_in(rooms: [Room], index: Int, chosen: Int, job: Job) -> Int? {
  room = try rooms.get(index)
  if index != chosen {
    return if room.first is none { none } else { room.block }
  }

  if room.first is none { job.seconds } else { room.block + changeover_seconds + job.seconds }
}

// Whether every block still fits its room once the job has joined the chosen one. A mast may hide
// the satellite for less than a changeover, and then one room's block holds up the next.
fn all_fit_with(rooms: [Room], chosen: Size, job: Job) -> Bool {
  require chosen < rooms.size
  claim if rooms.all(room => room.first is none) { result == rooms[chosen].can_take(job) }
  claim if not result { is_crowded_out(rooms, chosen, job) }

  var free_at: Int? = none
  for index, room in rooms {
    // No timetable can start a block sooner than this loop does.
    invariant every starts: List<Int> {
      if is_timetable(starts, rooms, chosen, job) and free_at is some(soonest) {
        every later in index..rooms.size {
          block_in(rooms, later, chosen, job) is none or soonest <= starts[later]
        }
      }
    }

    if index != chosen and room.first is none { continue }
    block = if index == chosen { room.block_with(job) } else { room.block }
    end = max(room.start, free_at else room.start) + block
    if end > room.end { return false }
    free_at = end + changeover_seconds
  }

  true
}

fn most_signal(sky: Sky, room: Room, seconds: Int) -> Int {
  sky.signal(strongest_start(sky, room.start, room.end - seconds, seconds), seconds)
}

// The start that brings in the most signal, and the earliest if there's a tie.
fn strongest_start(sky: Sky, earliest: Int, latest: Int, seconds: Int) -> Int {
  require earliest <= latest
  claim earliest <= result <= latest
  claim every start in earliest..=latest {
    sky.signal(start, seconds) <= sky.signal(result, seconds)
  }

  var best = earliest, best_signal = sky.signal(earliest, seconds)
  for start in earliest..=latest {
    invariant best_signal == sky.signal(best, seconds)

    signal = sky.signal(start, seconds)
    if signal > best_signal { (best, best_signal) = (start, signal) }
  }

  best
}

// The rest of the pass, if each job takes just as long as expected. Each step is the one that the
// prompter will really take, so the plan and the prompts agree.
pub fn plan(sky: Sky, jobs: [Job], from: Int, missed: [Int] = []) -> List<Slot> {
  claim every slot in result {
    slot.start >= from and sky.fits(slot.start, slot.job.seconds)
  }

  claim every slot in result { jobs.has(slot.job) }
  claim every later in 1..result.size { result[later - 1].end() < result[later].start }

  // No job is planned twice.
  claim every later, slot in result {
    every earlier in 0..later { result[earlier].job.id != slot.job.id }
  }

  // A job comes after the one that it's waiting for.
  claim every later, slot in result {
    if still_awaited(slot.job, jobs, missed) is some(id) {
      not missed.has(id) and any earlier in 0..later { result[earlier].job.id == id }
    }
  }

  // A job is left out only if it's waiting for one that is, or has no room after those that aren't.
  claim every job in jobs {
    is_planned(result, job.id)
      or not sky.has_room(free_after(result, from), job.seconds)
      or (still_awaited(job, jobs, missed) is some(id)
        and (missed.has(id) or not is_planned(result, id)))
  }

  var slots = List<Slot>(), unplanned = jobs.list(), free_at = from
  while next_slot(sky, unplanned, free_at, missed: missed) is some(slot) {
    invariant free_at == free_after(slots, from)
    invariant every job in jobs { is_planned(slots, job.id) or unplanned.has(job) }
    invariant every job in unplanned { not is_planned(slots, job.id) }

    unplanned.retain(job => job.id != slot.job.id)
    free_at = slot.end() + changeover_seconds
    slots.push(slot)
  }

  slots
}

pub spec fn is_planned(slots: [Slot], id: Int) -> Bool {
  any slot in slots { slot.job.id == id }
}

// The soonest that another job could follow these.
pub spec fn free_after(slots: [Slot], from: Int) -> Int {
  last = slots.last() else return from
  last.start + last.job.seconds + changeover_seconds
}

// The longest job that some stretch has time for beside these, wherever they had to slide.
pub fn longest_spare(sky: Sky, slots: [Slot], from: Int) -> Int {
  spares = sky.stretches.map(stretch => {
    within = slots.filter(slot => stretch.start <= slot.start < stretch.end)
    taken = within.sum(slot => slot.job.seconds + changeover_seconds)
    stretch.end - max(stretch.start, from) - taken
  })

  spares.max() else 0
}
