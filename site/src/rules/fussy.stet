// The town can't be delighted while it has any trouble, which the paper's claims rely on.
import ./cafe { Cafe }
import ./flow { Snag }
import ./lives { Life }
import ./mood
import ./spreads { is_spread }

// Whether a life can't be delighted while it has any trouble at all.
pub fn is_fussy(life: Life) -> Bool {
  claim if result {
    every snags: List<Snag> {
      if is_spread(snags, life.parts()) and not snags.is_empty() {
        mood.mood_of(life, snags) != :delighted
      }
    }
  }

  spreads.of_life(life).all(snags => snags.is_empty() or mood.mood_of(life, snags) != :delighted)
}

// The build tries every way that troubles can be in the town. A proof can't see what a constant was
// made from, so the claims that rely on this have the same call as their condition.
const is_town_fussy: Bool = is_fussy(:town)

claim is_town_fussy

pub proof fn town_wants_no_trouble(cafe: Cafe) {
  claim if is_fussy(:town) and cafe.mood(:town) == :delighted { cafe.snags(:town).is_empty() }

  spreads.snags_are_a_spread(cafe, :town)
}
