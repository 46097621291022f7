// How to use the page.
import widgets/dialog
import widgets/shortcuts
import ../keys

pub view HelpDialog(on.close) {
  <dialog.Dialog aria-label="How it works" class="help" on.close={on.close()}>
    <div class="stack">
      <h2>"How it works"</h2>
      <ol>
        <li>
          <b>"Paste passes"</b>
          " from your tracking program, and set your "
          <b>"radio and antenna"</b>"."
        </li>
        <li><b>"Sketch your horizon"</b>" along the tops of your trees and roofs."</li>
        <li>
          <b>"List your jobs."</b>
          " They're fitted into the strongest part of the pass, and one starts only if there's enough clear sky left for it. "
          "A job can wait for another, or be due on every pass."
        </li>
        <li>
          <b>"Rehearse,"</b>
          " which changes nothing. Each job is taken to end on time, unless you end it."
        </li>
        <li>
          <b>"Go live,"</b>
          " turn on the voice and keep this tab in front. A job runs until you press Done or the trees cut it off. "
          "What's unfinished is carried to the next pass. If the satellite is already loud, press Start now."
        </li>
      </ol>
      <shortcuts.Sheet commands={keys.commands}/>
      <button autofocus on.click={on.close()}>"Close"</button>
    </div>
  </dialog.Dialog>
}
