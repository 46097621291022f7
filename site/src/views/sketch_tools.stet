// The two ways to change the horizon: drawing over the sky, and typing measurements.
import icons { Icon }
import ../rules/horizon { PenPoint }
import ../rules/panorama { Panorama }
import ../rules/wording
import ../sketch

// A clear sheet over the picture, which takes the pen.
pub view Canvas(frame: Panorama) {
  var hover: PenPoint? = none

  fn pen_of(event: PointerEvent) -> PenPoint {
    frame.pen_at(event.x / event.width, event.y / event.height)
  }

  <div
    class="canvas"
    on.pointerdown={if event.button == 0 { sketch.begin_stroke(event.id, pen_of(event)) }}
    on.pointermove={
      @hover = pen_of(event)
      sketch.extend_stroke(event.id, pen_of(event))
    }
    on.pointerup={sketch.end_stroke(event.id)}
    on.pointercancel={sketch.cancel_stroke(event.id)}
    on.pointerleave={@hover = none}
  >
    <p class="hint">
      if @hover is some(pen) {
        "Azimuth {pen.degree % 360}°, height {wording.whole_degrees(pen.height)}°"
      } else {
        "Drag along the tops of your trees and roofs."
      }
    </p>
  </div>
}

type Bearing = Int where 0 <= it <= 360, "Give a bearing from 0 to 360."
type Rise = Int where 0 <= it <= 90, "Give a height from 0 to 90."

pub view SketchTools() {
  var from: Bearing? = none
  var to: Bearing? = none
  var rise: Rise? = none

  fn level() {
    (some(first), some(last), some(height)) = (@from, @to, @rise) else return
    is_all_round = first == 0 and last == 360
    sketch.level(first % 360, if is_all_round { 359 } else { last % 360 }, height * 10)
  }

  <div class="tools">
    <form on.submit={level()}>
      <label>
        "From bearing" <input inputmode="numeric" placeholder="deg" value={edit @from}/>
      </label>
      <label>"clockwise to" <input inputmode="numeric" placeholder="deg" value={edit @to}/></label>
      <label>"height" <input inputmode="numeric" placeholder="deg" value={edit @rise}/></label>
      <button disabled={@from is none or @to is none or @rise is none}>"Set"</button>
    </form>
    <div class="row">
      <button class="ghost" disabled={not sketch.can_undo} on.click={sketch.undo_change()}>
        <Icon name={icons.undo_2}/>"Undo"
      </button>
      <button class="ghost" on.click={sketch.clear()}>
        <Icon name={icons.eraser}/>"Clear all"
      </button>
      <button
        autofocus
        on.click={
          sketch.close()
          Window.focus("sketch")
        }
      >
        "Finish sketching"
      </button>
    </div>
  </div>
}
