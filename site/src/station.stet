// The operator's station, which is saved in the browser.
import json { Json }
import storage
import widgets/toasts
import ./clock
import ./rules/antenna { Tolerance }
import ./rules/example
import ./rules/origins { Origin }
import ./rules/pass { Pass }
import ./rules/pass_table
import ./rules/radio { Radio }
import ./rules/sky { Sky }
import ./sketch

// Both times are in seconds since 1970.
type Prediction = example(start: Int) | pasted(text: Text, pasted_at: Int)
Prediction is Json

pub data Equipment {
  radio: Radio = Radio { downlink: 437_505_000, uplink: 145_925_000, step: 2500 },
  tolerance: Tolerance = 10,
}

Equipment is Json

var opened_at = clock.seconds_now()

// Until a table is pasted, the example's first pass is at the next full hour.
live example_start = (@opened_at / 3600 + 1) * 3600
live prediction = storage.slot("prediction", Prediction.example(@example_start))
live saved_equipment = storage.slot("equipment", Equipment {})

pub live equipment = @saved_equipment.value
pub live radio_origin: Origin = if @saved_equipment.found is none { :example } else { :own }

live found = read(@prediction.value)

// There's always at least one, since the example stands in for a saved table that can't be read.
pub live passes = @found else example_passes(@example_start)
pub live skies = @passes.map(pass => Sky(pass, sketch.horizon))

// This is none if the example was chosen, or nothing has been pasted yet.
pub live pasted_text: Text? = if @prediction.value is :pasted(text, _) { text } else { none }
pub live is_example = @pasted_text is none or @found is none
pub live table_origin: Origin = if @is_example { :example } else { :own }

pub fn use_table(text: Str, now: Int) { replace_prediction(:pasted(text, now)) }
pub fn use_example(start: Int) { replace_prediction(:example(start)) }
pub fn set_equipment(chosen: Equipment) { @saved_equipment.set(chosen) }

// A pasted table can always be put back, even one that gave way to another that was put back.
action replace_prediction(take chosen: Prediction) {
  overlap if running

  var next = chosen
  loop {
    (replaced, old_text) = (copy @prediction.value, copy @pasted_text)
    @prediction.set(next)
    if old_text is none or old_text == @pasted_text { return }
    if not await toasts.show_with_button("Replaced your table.", "Put back") { return }
    next = replaced
  }
}

fn read(given: Prediction) -> List<Pass>? {
  match given {
    :example(start) => example_passes(start)
    :pasted(text, pasted_at) => pass_table.read_passes(text, pasted_at) catch _ { none }
  }
}

fn example_passes(start: Int) -> List<Pass> {
  pass_table.read_passes(example.table_text(start), start) catch _ {
    panic("the example table can be read")
  }
}
