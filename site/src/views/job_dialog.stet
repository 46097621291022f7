// The form for adding a job, or changing one.
import unicode
import widgets/dialog
import ../jobs
import ../rules/job { Job, Kind, Length, longest_seconds, shortest_seconds }
import ../rules/logbook { Form }
import ../rules/waits

pub view JobDialog(job: Job?, on.close) {
  var name = job?.name else ""
  var kind = job?.kind else Kind.listen
  var seconds: Int? = job?.seconds else 60
  var waits_for: Int? = job?.waits_for
  var is_every_pass = job?.is_every_pass else false
  var problem: Text? = none
  live title = if job is none { "Add a job" } else { "Edit the job" }

  fn save() {
    trimmed = unicode.trim(@name)
    length = Length.of(@seconds else 0)
    if trimmed.is_empty() {
      @problem = "Give the job a name."
    } else if length is some(valid) {
      form = Form {
        name: trimmed,
        kind: @kind,
        seconds: valid,
        waits_for: @waits_for,
        is_every_pass: @is_every_pass,
      }

      if jobs.save(job?.id, form) { return on.close() }
      @waits_for = none
      @problem = "The list has changed, and this job can no longer wait for that one."
    } else {
      @problem = "A job takes from {shortest_seconds} to {longest_seconds} seconds."
    }
  }

  <dialog.AlertDialog aria-label="Job" on.close={on.close()}>
    <form on.submit={save()}>
      <h2>{@title}</h2>
      <label>"Name" <input autofocus maxlength="60" value={edit @name}/></label>
      <label>
        "Kind"
        <select value={edit @kind}>
          for choice in Kind.all { <option value={choice.name}>{choice.verb}</option> }
        </select>
      </label>
      <label>"Expected seconds" <input inputmode="numeric" value={edit @seconds}/></label>
      <label>
        "Waits for"
        <select class="waits" value={edit @waits_for}>
          <option value="">"Nothing"</option>
          for other in waits.choices_for(jobs.all, job?.id) {
            <option value={other.id}>{other.name}</option>
          }
        </select>
      </label>
      <label><input type="checkbox" checked={edit @is_every_pass}/>"Every pass"</label>
      if @problem is some(message) { <p class="alert danger" role="alert">{message}</p> }
      <footer>
        <button type="button" on.click={on.close()}>"Cancel"</button>
        <button class="primary">"Save"</button>
      </footer>
    </form>
  </dialog.AlertDialog>
}
