// The toast rack, where scraped troubles wait for somebody to eat them.
import ./art/marks { Inline, ShapeSign, Token }
import ./art/toast { Toast }
import ./day
import ./rules/cafe { rack_size }
import ./rules/troubles { Slice }

pub view Rack() {
  live slices = day.cafe.slices()

  <div class="rack" role="group" aria-label="Toast rack">
    for slice in @slices { <RackedSlice slice={slice}/> }
    for slot in @slices.size..rack_size { <div class="slot" aria-hidden="true"></div> }
    <p class="rack-name" aria-hidden="true">"Toast rack"</p>
  </div>
}

view RackedSlice(slice: Slice) {
  <button
    class="slice plain"
    id="slice-{slice.trouble.name}"
    aria-label="Pick up {slice.trouble.label}, which tastes of {slice.flavor.name}"
    aria-pressed={day.picked == some(slice)}
    on.click={day.pick(slice.trouble)}
  >
    <svg viewBox="-58 -56 116 112" aria-hidden="true"><Toast slice={slice}/></svg>
    <span class="tag">
      <span>
        <Inline><ShapeSign shape={slice.trouble.shape}/></Inline>{slice.trouble.shape.name}
      </span>
      <span><Inline><Token current={slice.flavor}/></Inline>{slice.flavor.name}</span>
    </span>
  </button>
}
