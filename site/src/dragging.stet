// Dragging a slice from the rack to a diner, which is another way to press their plate.
import page
import ./day
import ./rules/lives { Life }
import ./rules/troubles { Slice }

// A press that moves fewer pixels than this is a click.
const slack = 8.0

pub data Drag {
  slice: Slice,
  pointer: Int,
  x: F64,
  y: F64,
  traveled: F64 = 0.0,
  over: Life? = none,
}

var drag: Drag? = none

pub live lifted: Drag? = if @drag is some(it) and it.traveled > slack { some(it) } else { none }

pub fn press(slice: Slice, event: PointerEvent) {
  if event.button != 0 { return }
  day.pick(slice.trouble)
  @drag = Drag { slice, pointer: event.id, x: event.client_x, y: event.client_y }
}

pub fn follow(event: PointerEvent) {
  held = @drag else return
  if held.pointer != event.id { return }
  (x, y) = (event.client_x, event.client_y)
  traveled = held.traveled + (x - held.x).abs() + (y - held.y).abs()
  @drag = Drag { ..held, x, y, traveled, over: diner_at(x, y) }
}

pub fn release(event: PointerEvent) {
  if @drag?.pointer != some(event.id) { return }
  diner = @lifted?.over
  cancel()
  if diner is some(life) { day.serve(life) }
}

pub fn cancel() { @drag = none }

fn diner_at(x: F64, y: F64) -> Life? {
  Life.all.first_where(life => {
    is_inside("[data-seat={life.name}]", x, y) or is_inside("[data-plate={life.name}]", x, y)
  })
}

fn is_inside(selector: Str, x: F64, y: F64) -> Bool {
  box = page.rect(selector) else return false
  box.x <= x < box.x + box.width and box.y <= y < box.y + box.height
}

// A slice that leaves the rack some other way, as by Undo or in another tab, is no longer held.
task drop_when_gone {
  restart on day.picked

  if @drag?.slice != day.picked { cancel() }
}

// A button that's let go in another window is never reported.
task drop_on_leaving {
  loop {
    await Window.wait_for(["blur"])
    cancel()
  }
}
