// A row with a button for each pass in the table.
import ../clock
import ../rules/wording
import ../on_air
import ../player
import ../session
import ../station

pub view PassPicker() {
  <div class="passes" role="group" aria-label="Passes">
    for index, sky in station.skies key index {
      <button
        class="plain pass"
        aria-label="Pass {index + 1}"
        aria-pressed={index == session.shown}
        disabled={on_air.is_live and index != session.shown}
        on.click={player.choose(index)}
      >
        <b>"Pass {index + 1} · {wording.day_and_time(sky.pass.start)}"</b>
        <small>
          "{wording.route(sky.pass)} · {wording.span(sky.clear_seconds())} clear"
          if sky.pass.end() <= clock.now { " · over" }
        </small>
      </button>
    }
  </div>
}
