// The big card that says what to do now.
import icons { Icon }
import ../rules/planner { Slot }
import ../rules/prompt { Prompt }
import ../rules/script { warning_seconds }
import ../rules/wording
import ../session
import ../station

pub view PromptCard() {
  <section class="panel prompt {tone(session.prompt)}" aria-label="Prompt" tabindex="-1">
    <header>
      <p class="order">{session.script.order}</p>
      if session.sky.is_clear(session.now) { <TimeInView/> }
    </header>
    <h2>{session.script.title}</h2>
    <footer>
      <p class="detail">{session.script.detail}</p>
      if session.prompt is :work(_) {
        <button on.click={session.end_job(:unfinished)}>
          <Icon name={icons.corner_down_right}/>"Carry over"
        </button>
        <button class="done" on.click={session.end_job(:done)}>
          <Icon name={icons.check}/>"Done"
        </button>
      } else if session.prompt == :over and session.shown + 1 < station.passes.size {
        <button on.click={session.choose(session.shown + 1)}>
          "On to pass {session.shown + 2}"
        </button>
      }
    </footer>
    if session.prompt is :work(slot) { <Progress slot={slot}/> }
  </section>
}

fn tone(prompt: Prompt) -> Literal {
  match prompt {
    :work(slot) => if slot.job.kind == :transmit { "working transmit" } else { "working listen" }
    :hidden => "blocked"
    else => "waiting"
  }
}

view TimeInView() {
  left = session.sky.clear_until(session.now) - session.now

  <p class="in-view" class.closing={left <= warning_seconds}>"Hidden in {wording.span(left)}"</p>
}

view Progress(slot: Slot) {
  share = F64(session.now - slot.start) / F64(slot.job.seconds)

  <span class="progress" style.width="{(100.0 * share.clamp(0.0, 1.0)).round_to(1)}%"></span>
}
