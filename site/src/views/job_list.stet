// The jobs in order of importance, each with the time that it's planned for.
import icons { Icon }
import extra/sortable { Sortable }
import ../jobs
import ../on_air
import ../rules/agenda
import ../rules/job { Job, Kind }
import ../rules/waits
import ../rules/wording
import ../session
import ../station
import ./job_dialog { JobDialog }

type Editing = new_job | existing(Job)

pub view JobList() {
  var editing: Editing? = none

  <section class="panel" aria-label="Jobs" tabindex="-1">
    <header>
      <hgroup><h2>"Jobs"</h2><p>"Those at the top get first pick. Drag to reorder."</p></hgroup>
      <button on.click={@editing = :new_job}><Icon name={icons.plus}/>"Add a job"</button>
    </header>
    if jobs.all.is_empty() {
      <p class="empty">"There are no jobs yet. The antenna and the radio are still called."</p>
    } else {
      <Sortable
        class="jobs"
        items={jobs.all}
        id={job => job.id}
        name={job => job.name}
        label="Jobs in order"
        on.move={jobs.move_to(value.id, value.to.index)}
      >
        view row(job) { <JobRow job={job} on.edit={@editing = :existing(job)}/> }
      </Sortable>
    }
    if @editing is some(which) {
      job: Job? = if which is :existing(found) { found } else { none }
      <JobDialog key={job?.id else 0} job={job} on.close={@editing = none}/>
    }
  </section>
}

view JobRow(job: Job, on.edit) {
  live is_ticked = job.is_done or on_air.done_this_pass.has(job.id)

  <div class="job {job.kind.name}" class.finished={job.is_done}>
    <input
      type="checkbox"
      aria-label="{job.name} is done"
      checked={@is_ticked}
      disabled={job.is_every_pass and not on_air.is_mid_pass}
      on.change={
        if job.is_every_pass {
          on_air.set_done_this_pass(job.id, checked)
        } else {
          jobs.set_done(job.id, checked)
        }
      }
    />
    <div class="about">
      <b>{job.name}</b>
      <small>
        <span class="kind">
          <KindIcon kind={job.kind}/>"{job.kind.verb} {wording.span(job.seconds)}"
        </span>
        if job.is_every_pass {
          <span class="rule"><Icon name={icons.repeat}/>"Every pass"</span>
        }
        if waits.awaited_by(jobs.all, job) is some(awaited) {
          <span class="rule"><Icon name={icons.hourglass}/>"Waits for {awaited.name}"</span>
        }
        <Fate job={job}/>
        if job.is_every_pass {
          if jobs.logbook.last_done(job) is some(at) {
            <span class="last-done">"Last done {wording.day_and_time(at)}"</span>
          }
        } else if job.times_carried > 0 and not job.is_done {
          <span class="waited warning">
            "Left over from {job.times_carried.with_noun("pass", "passes")}"
          </span>
        }
      </small>
      if on_air.is_mid_pass and not @is_ticked { <div class="start"><StartButton job={job}/></div> }
    </div>
    <button class="ghost icon" aria-label="Edit {job.name}" on.click={on.edit()}>
      <Icon name={icons.pencil}/>
    </button>
    <button class="ghost icon" aria-label="Remove {job.name}" on.click={jobs.remove(job.id)}>
      <Icon name={icons.trash_2}/>
    </button>
  </div>
}

pub view StartButton(job: Job) {
  <button aria-label="Start now: {job.name}" on.click={on_air.start_job(job.id)}>
    "Start now"
  </button>
}

pub view KindIcon(kind: Kind) {
  <Icon name={if kind == :transmit { icons.radio_tower } else { icons.headphones }}/>
}

view Fate(job: Job) {
  if job.is_done {
    <span class="fate success">"Done"</span>
  } else if agenda.find_booking(session.agendas, job) is some((pass, booking)) {
    at = wording.clock_time(station.passes[pass].start + booking.start)
    match booking.standing {
      :running => <span class="fate">"Now"</span>
      :done => <span class="fate">"Rehearsed on pass {pass + 1}"</span>
      _ if pass > session.shown and not job.is_every_pass => <span class="fate later">
        "Carried to pass {pass + 1}, at {at}"
      </span>
      else => <span class="fate">"Pass {pass + 1}, at {at}"</span>
    }
  } else if waits.awaited_by(jobs.all, job) is some(awaited)
      and session.agendas.any(it => it.held_back.has(job.id)) {
    <span class="fate warning">"Not planned, waiting for {awaited.name}"</span>
  } else if job.is_every_pass and session.agendas.last()?.contact.has_used_up_turn(job.id) == true {
    <span class="fate">"No more passes in the table"</span>
  } else {
    <span class="fate danger">"No room on any pass to come"</span>
  }
}
