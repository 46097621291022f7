// The operator's station, which is saved in the browser.
import json { Json }
import storage
import widgets/toasts
import ./clock
import ./rules/antenna { Tolerance }
import ./rules/example
import ./rules/origins { Origin }
import ./rules/pass { Pass }
import ./rules/pass_table
import ./rules/radio { Radio }
import ./rules/sky { Sky }
import ./sketch

// The times are in seconds since 1970. A stand-in is the example, which the page itself has saved
// over something that it couldn't read.
type Prediction = example(start: Int) | pasted(text: Text, pasted_at: Int) | stand_in(start: Int)
Prediction is Json

pub data Equipment {
  radio: Radio = Radio { downlink: 437_505_000, uplink: 145_925_000, step: 2500 },
  tolerance: Tolerance = 10,
}

Equipment is Json

const equipment_key = "equipment"

var opened_at = clock.seconds_now()

// Until a table is pasted, the example's first pass is at the next full hour.
live example_start = (@opened_at / 3600 + 1) * 3600
live prediction = storage.slot("prediction", Prediction.example(@example_start))
live saved_equipment = storage.slot(equipment_key, Equipment {})

pub live equipment = @saved_equipment.value

pub live radio_origin =
  Origin.of(@saved_equipment.found is not none, @saved_equipment.is_unreadable)

live found = read(@prediction.value)

// There's always at least one, since the example stands in for a saved table that can't be read.
pub live passes = @found else example_passes(@example_start)
pub live skies = @passes.map(pass => Sky(pass, sketch.horizon))

// This is none if the example was chosen, or nothing has been pasted yet.
pub live pasted_text: Text? = if @prediction.value is :pasted(text, _) { text } else { none }
pub live is_example = @pasted_text is none or @found is none

// What's saved may be damaged, be a table that's now refused, or have given way to a stand-in.
live was_table_unreadable =
  @prediction.is_unreadable or @found is none or @prediction.value is :stand_in(_)

pub live table_origin = Origin.of(not @is_example, @was_table_unreadable)

pub fn use_table(text: Str, now: Int) { replace_prediction(:pasted(text, now)) }
pub fn use_example(start: Int) { replace_prediction(:example(start)) }

pub fn set_equipment(chosen: Equipment) {
  @saved_equipment.set(chosen)

  // A slot won't save its own default over text that it can't read, but the operator may choose it.
  if @saved_equipment.is_unreadable { _ = Storage.set(:local, equipment_key, json.encode(chosen)) }
}

// This isn't the operator's choice of the example, so a stand-in stays one.
pub fn move_example(start: Int) {
  replace_prediction(if @table_origin == :stand_in { :stand_in(start) } else { :example(start) })
}

// A pasted table can always be put back, even one that gave way to another that was put back.
action replace_prediction(take chosen: Prediction) {
  overlap if running

  var next = chosen
  loop {
    (replaced, old_text) = (copy @prediction.value, copy @pasted_text)
    @prediction.set(next)
    if old_text is none or old_text == @pasted_text { return }
    if not await toasts.show_with_button("Replaced your table.", "Put back") { return }
    next = replaced
  }
}

fn read(given: Prediction) -> List<Pass>? {
  match given {
    :example(start) | :stand_in(start) => example_passes(start)
    :pasted(text, pasted_at) => pass_table.read_passes(text, pasted_at) catch _ { none }
  }
}

fn example_passes(start: Int) -> List<Pass> {
  pass_table.read_passes(example.table_text(start), start) catch _ {
    panic("the example table can be read")
  }
}
