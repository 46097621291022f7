// Where the operator pastes her predictions, and sees how they were read before she relies on them.
import icons { Icon }
import locale
import uploads
import widgets/dialog
import ../clock
import ../rules/pass { Pass }
import ../rules/pass_table { Problem }
import ../rules/wording
import ../player
import ../station

const sample = """
  Time (UTC)             Az     El  Range (km)
  2027-03-01 09:14:00  187.9    0.0  2626
  2027-03-01 09:15:00  186.3    4.1  2209
  2027-03-01 09:16:00  183.9    9.2  1795
  """

type Reading = blank | refused(Problem) | accepted(List<Pass>)

fn read_draft(text: Str, now: Int) -> Reading {
  if text.is_blank() { return :blank }
  :accepted(pass_table.read_passes(text, now) catch problem { return :refused(problem) })
}

pub view TableDialog(on.close) {
  var draft = station.pasted_text else ""
  var opened_at = clock.now
  var is_file_unreadable = false
  live reading = read_draft(@draft, @opened_at)

  action open_file(file: File) {
    restart if running

    text = await Files.read_text(file)
    @is_file_unreadable = text is none
    @draft = text else @draft
  }

  fn finish() {
    player.start_afresh()
    on.close()
  }

  <dialog.AlertDialog aria-label="Pass table" class="table-dialog" on.close={on.close()}>
    <form
      on.submit={
        station.use_table(@draft, @opened_at)
        finish()
      }
    >
      <h2>"Pass table"</h2>
      <label>
        "Predictions"
        <textarea
          autofocus
          spellcheck="false"
          wrap="off"
          placeholder={sample}
          value={edit @draft}
        ></textarea>
      </label>
      <p class="muted">
        "Each row needs a time in UTC, an azimuth, an elevation and a distance in km. "
        "A heading can put those three in another order. Paste several passes to carry jobs over."
      </p>
      <Verdict reading={@reading}/>
      if @is_file_unreadable {
        <p class="alert danger" role="alert">"That file isn't plain text."</p>
      }
      <footer>
        <uploads.FileButton
          class="ghost"
          multiple={false}
          on.files={for file in value { open_file(file) }}
        >
          <Icon name={icons.folder_open}/>"Open a file"
        </uploads.FileButton>
        <button
          type="button"
          class="ghost example"
          on.click={
            station.use_example(clock.now + 600)
            finish()
          }
        >
          "Use the example"
        </button>
        <button type="button" on.click={on.close()}>"Cancel"</button>
        <button class="primary" disabled={@reading is not :accepted(_)}>"Use this table"</button>
      </footer>
    </form>
  </dialog.AlertDialog>
}

view Verdict(reading: Reading) {
  match reading {
    :blank => {}
    :refused(problem) => <p class="alert danger" role="alert">{problem.message()}</p>
    :accepted(passes) => <ul class="found" aria-label="Passes found">
      for pass in passes key pass.start {
        <li>
          <b>"{wording.day_and_time(pass.start)} UTC"</b>
          " ({locale.moment_time(Moment.from_ms(pass.start * 1000))} your time) · "
          "{wording.span(pass.seconds())} long · {wording.route(pass)}"
        </li>
      }
    </ul>
  }
}
