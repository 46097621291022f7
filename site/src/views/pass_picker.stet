// A row with a button for each pass in the table.
import ../clock
import ../rules/wording
import ../on_air
import ../player
import ../session
import ../station

pub view PassPicker() {
  // A long table's row scrolls sideways, and the pass that's shown may be far along it.
  task reveal_shown {
    restart on session.shown

    await next_draw()
    Window.scroll_into_view("pass-{session.shown}")
  }

  <div class="passes" role="group" aria-label="Passes">
    for index, sky in station.skies key index {
      <button
        id="pass-{index}"
        class="plain pass"
        aria-label="Pass {index + 1}"
        aria-pressed={index == session.shown}
        disabled={on_air.is_live and index != session.shown}
        on.click={player.choose(index)}
      >
        <span class="name">
          <b>"Pass {index + 1} · {wording.day_and_time(sky.pass.start)}"</b>
          count = session.agendas[index].bookings().count(it => it.standing != :unfinished)
          if count > 0 {
            <span class="badge primary">{count.with_noun("job", "jobs")}</span>
          }
        </span>
        <small>
          "{wording.route(sky.pass)} · {wording.span(sky.clear_seconds())} clear"
          if sky.pass.end() <= clock.now { " · over" }
        </small>
      </button>
    }
    if station.is_example {
      <p class="welcome">
        "A prompter for working an amateur satellite. Rehearse this example, "
        "then paste your own passes and sketch your trees."
      </p>
    }
  </div>
}
