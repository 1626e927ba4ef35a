// The counter, where the diners sit. Choosing one brings their life into the window.
import widgets/tabs
import ./art/people { Diner, EmptyChair, seat_box }
import ./day
import ./dragging
import ./rack { Rack }
import ./rules/lives { Life }

pub view Counter() {
  <section class="counter" aria-label="The counter">
    <tabs.Tabs
      id="lives"
      class="seats"
      aria-label="Diners"
      items={Life.all}
      selected={day.visiting}
      on.select={day.visit(value)}
    >
      view label(life) {
        if day.is_away(life) { <EmptySeat life={life}/> } else { <Seat life={life}/> }
      }
    </tabs.Tabs>
    <div class="plates">
      for life in Life.all { <Plate life={life}/> }
    </div>
    <Rack/>
  </section>
}

view Seat(life: Life) {
  live mood = day.cafe.mood(life)
  live is_hungry = dragging.lifted?.over == some(life)

  <span class="seat life-{life.name}" class.hungry={@is_hungry} data-seat={life.name}>
    <svg viewBox={seat_box} aria-hidden="true">
      <Diner life={life} mood={if @is_hungry { none } else { some(@mood) }}/>
    </svg>
    <span class="seat-name">{life.title}</span>
    <span class="mood {@mood.name}">{@mood.label}</span>
  </span>
}

view EmptySeat(life: Life) {
  <span class="seat away" data-seat={life.name}>
    <svg viewBox={seat_box} aria-hidden="true"><EmptyChair/></svg>
    <span class="seat-name">{life.title}</span>
    <span class="mood">"Away"</span>
  </span>
}

// An empty plate can still be pressed, so that it can say what's missing.
view Plate(life: Life) {
  <button
    class="plate plain"
    class.ready={day.picked is not none and not day.is_away(life)}
    class.away={day.is_away(life)}
    data-plate={life.name}
    aria-label="Serve {life.diner}"
    on.click={day.serve(life)}
  >
    "Serve"
  </button>
}
