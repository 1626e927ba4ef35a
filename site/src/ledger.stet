// The list of all six troubles, and where each one is now.
import ./art/marks { Inline, ShapeSign }
import ./day
import ./rules/troubles { Trouble }
import ./story/places
import ./story/prose

pub view Ledger() {
  <h3>"All {Trouble.all.size} troubles"</h3>
  <ul class="ledger">
    for trouble in Trouble.all {
      place = day.cafe.place_of(trouble)
      <li class.here={place is :lodged(part) and part.life() == day.visiting}>
        <Inline><ShapeSign shape={trouble.shape}/></Inline>
        <span>{prose.capitalized(trouble.name)}</span>
        <small>{places.whereabouts(place)}</small>
      </li>
    }
  </ul>
}
