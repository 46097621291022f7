// The table of every call in the pass.
import fields
import icons { Icon }
import extra/data_table
import ../jobs
import ../rules/cues { Topic, cues }
import ../rules/wording
import ../session
import ../station
import ./notice { Notice }

data Line { id: Text, second: Int, time: Text, topic: Topic, call: Text }
Line is fields.Fields

pub view CueSheet() {
  live all = cues(
    session.sky,
    session.moves,
    session.tunings,
    station.equipment.radio.step,
    session.real_agenda.bookings(),
  )

  // Two cues may be just alike, since jobs that are started by hand can share a second.
  live lines = List.filled_by(@all.size, index => {
    cue = @all[index]
    Line {
      id: "{index}",
      second: cue.second,
      time: wording.clock_time(session.sky.pass.start + cue.second),
      topic: cue.topic,
      call: cue.call(jobs.all, session.real_agenda.contact),
    }
  })

  live columns = [
    data_table.column("time", "UTC", sortable: false, width: 90),
    data_table.column("topic", "For", sortable: false, width: 90),
    data_table.column("call", "Call", sortable: false),
  ]

  // A pass has a few hundred cues at the most, so they're all drawn, on one page.
  live table = data_table.table(@lines, line => line.id, @columns, data_table.Query {
    page_size: max(@lines.size, 1),
  })

  <section class="panel cue-sheet" aria-label="Cue sheet">
    <header>
      <hgroup>
        <h2>"Cue sheet"</h2>
        <p>
          "Pass {session.shown + 1}, {wording.day_and_time(session.sky.pass.start)} UTC, {wording.route(session.sky.pass)}"
        </p>
      </hgroup>
      <button on.click={Window.print()}><Icon name={icons.printer}/>"Print"</button>
    </header>
    <div class="on-paper"><Notice/></div>
    <data_table.Table table={@table} label="Cues" class="cues" cards={false}>
      view cell(line, field) {
        match field {
          "time" => <span class="time" class.past={line.second < session.now}>{line.time}</span>
          "topic" => <span class="topic {line.topic.name}-cue">{line.topic.label}</span>
          else => <span class="call">{line.call}</span>
        }
      }
    </data_table.Table>
  </section>
}
