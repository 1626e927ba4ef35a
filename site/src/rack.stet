// The toast rack, where scraped troubles wait for somebody to eat them.
import ./art/marks { Inline, ShapeSign, Token }
import ./art/toast { Toast, slice_box }
import ./day
import ./dragging
import ./rules/cafe { rack_size }
import ./rules/troubles { Slice }

pub view Rack() {
  live slices = day.cafe.slices()

  <div class="rack" role="group" aria-label="Toast rack">
    for slice in @slices { <RackedSlice slice={slice}/> }
    for slot in @slices.size..rack_size { <div class="slot" aria-hidden="true"></div> }
    <p class="rack-name" aria-hidden="true">"Toast rack"</p>
    if dragging.lifted is some(drag) {
      <svg
        class="held"
        viewBox={slice_box}
        aria-hidden="true"
        style.left="{drag.x}px"
        style.top="{drag.y}px"
      >
        <Toast slice={drag.slice}/>
      </svg>
    }
  </div>
}

// A drag ends with a click on its slice. That mustn't pick it afresh, or it would wipe out the
// notice of a refusal.
view RackedSlice(slice: Slice) {
  live is_picked = day.picked == some(slice)

  <button
    class="slice plain"
    id="slice-{slice.trouble.name}"
    aria-label="Pick up {slice.trouble.label}, which tastes of {slice.flavor.name}"
    aria-pressed={@is_picked}
    class.lifted={dragging.lifted?.slice == some(slice)}
    on.click={if not @is_picked { day.pick(slice.trouble) }}
    on.pointerdown={dragging.press(slice, event)}
    on.pointermove={dragging.follow(event)}
    on.pointerup={dragging.release(event)}
    on.pointercancel={dragging.cancel()}
    on.keydown.escape={dragging.cancel()}
  >
    <svg viewBox={slice_box} aria-hidden="true"><Toast slice={slice}/></svg>
    <span class="tag">
      <span>
        <Inline><ShapeSign shape={slice.trouble.shape}/></Inline>{slice.trouble.shape.name}
      </span>
      <span><Inline><Token flavor={slice.flavor}/></Inline>{slice.flavor.name}</span>
    </span>
  </button>
}
