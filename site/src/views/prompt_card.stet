// The big card that says what to do now.
import icons { Icon }
import ../rules/planner { Slot }
import ../rules/prompt { Prompt }
import ../rules/script { seconds_left, warning_seconds }
import ../rules/wording
import ../clock
import ../jobs
import ../on_air
import ../player
import ../session
import ../station
import ./job_list { StartButton }

pub view PromptCard() {
  <section class="panel prompt {tone(session.prompt)}" aria-label="Prompt" tabindex="-1">
    <header>
      <p class="order">{session.script.order}</p>
      if not on_air.is_live { <p class="pretend">"Rehearsal"</p> }
      if session.sky.is_clear(session.now) { <TimeInView/> }
      if session.prompt == :over and on_air.is_live { <NextPass/> }
    </header>
    <div class="headline">
      <h2>{session.script.title}</h2>
      // In the footer it would swap places with Done, and a double press would hit both.
      if on_air.is_live and session.prompt is :stand_by(slot) { <StartButton job={slot.job}/> }
    </div>
    <footer>
      <p class="detail">{session.script.detail}</p>
      <Answers/>
    </footer>
    if session.prompt is :work(slot) { <Progress slot={slot}/> }
  </section>
}

view Answers() {
  if session.prompt is :work(_) {
    <button on.click={session.end_job(:unfinished)}>
      <Icon name={icons.corner_down_right}/>"Carry over"
    </button>
    <button class="done" on.click={session.end_job(:done)}><Icon name={icons.check}/>"Done"</button>
  } else if on_air.is_live {
    // session.now stops at the end of the pass, and this offer has to go on being timed.
    second = clock.now - session.sky.pass.start
    if session.agenda.contact.just_left_unfinished(second) is some(job) {
      <button class="amend" on.click={jobs.set_done(job.id, true)}>
        "I did finish “{job.name}”"
      </button>
    }
  } else if session.prompt == :not_risen and not player.is_playing {
    <button class="primary" on.click={player.play_or_pause()}>
      <Icon name={icons.play}/>"Rehearse this pass"
    </button>
  } else if session.prompt == :over and session.shown + 1 < station.passes.size {
    <button on.click={player.choose(session.shown + 1)}>"On to pass {session.shown + 2}"</button>
  }
}

fn tone(prompt: Prompt) -> Literal {
  match prompt {
    :work(slot) => if slot.job.kind == :transmit { "working transmit" } else { "working listen" }
    :hidden => "blocked"
    else => "waiting"
  }
}

view TimeInView() {
  left = session.sky.clear_until(session.now) - session.now

  <p class="aside" class.closing={left <= warning_seconds}>"Hidden in {wording.span(left)}"</p>
}

view NextPass() {
  <p class="aside">
    if station.passes.get(session.shown + 1) is some(next) {
      "The next pass is in {wording.span(next.start - clock.now)}"
    } else {
      "The table has no more passes"
    }
  </p>
}

view Progress(slot: Slot) {
  gone = session.now - slot.start
  share = F64(gone) / F64(gone + seconds_left(slot, session.sky, session.now))

  <span class="progress" style.width="{(100.0 * share.clamp(0.0, 1.0)).round_to(1)}%"></span>
}
