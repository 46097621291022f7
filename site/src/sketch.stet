// The drawn horizon, which is saved in the browser, and the sketching that changes it.
import storage
import extra/undo
import ./rules/example
import ./rules/horizon { Degree, Height, Horizon, PenPoint }
import ./rules/origins { Origin }

// A line that's being drawn, and the horizon as it would be if the pen were lifted now.
data Stroke { pointer: Int, pen: PenPoint, drawn: Horizon }

pub var is_open = false
var stroke: Stroke? = none
var history = undo.History<Horizon>.new(max_steps: 100)

// Undo mustn't erase what another tab has drawn.
live saved = storage.slot("horizon", example.garden_horizon(), on.outside_change: @history.clear())

// The prompts follow a stroke as it's drawn, so they always match the picture.
pub live horizon: Horizon = @stroke?.drawn else @saved.value
pub live can_undo = @history.can_undo()

// This waits for a stroke to end, or the notice would go and move the picture under the pen.
pub live origin = Origin.of(@saved.value != example.garden_horizon(), @saved.is_unreadable)

pub fn open() { @is_open = true }

pub fn close() { (@is_open, @stroke) = (false, none) }

// A second finger is ignored while the first is drawing.
pub fn begin_stroke(pointer: Int, pen: PenPoint) {
  if @stroke is some(stroke) and stroke.pointer != pointer { return }
  @stroke = Stroke { pointer, pen, drawn: @saved.value }
  extend_stroke(pointer, pen)
}

pub fn extend_stroke(pointer: Int, pen: PenPoint) {
  if edit @stroke is some(stroke) and stroke.pointer == pointer {
    stroke.drawn.draw_line(stroke.pen, pen)
    stroke.pen = pen
  }
}

pub fn end_stroke(pointer: Int) {
  if @stroke?.pointer == pointer { save(@horizon) }
}

pub fn cancel_stroke(pointer: Int) {
  if @stroke?.pointer == pointer { @stroke = none }
}

pub fn level(first: Degree, last: Degree, height: Height) {
  var leveled = @horizon
  leveled.level(first, last, height)
  save(leveled)
}

pub fn clear() { save(Horizon.flat()) }

pub fn undo_change() {
  @stroke = none
  var earlier = copy @saved.value
  if @history.undo(edit earlier) { @saved.set(earlier) }
}

fn save(take changed: Horizon) {
  @stroke = none
  if changed == @saved.value { return }
  @history.record(@saved.value)
  @saved.set(changed)
}
