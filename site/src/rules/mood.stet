// Judges whether a life is better or worse for the troubles in it.
import ./flow { Flow, Snag }
import ./lives { Life, Role, Stop }

pub table Mood | label: Str {
  miserable    | "Miserable"
  torn         | "Torn"
  as_ever      | "As ever"
  delighted    | "Delighted"
}

// How the amount at one of a life's ends differs between two flows.
pub data Change { key stop: Stop, before: Int, after: Int }

// Better is less of what's dreaded, or more of anything else. Worse is the other way about.
pub spec fn is_better(stop: Stop, before: Int, after: Int) -> Bool {
  (stop.role == :dreaded and after < before) or (stop.role != :dreaded and after > before)
}

pub spec fn is_worse(stop: Stop, before: Int, after: Int) -> Bool { is_better(stop, after, before) }

pub fn Change.is_welcome(self) -> Bool {
  claim result == is_better(@stop, @before, @after)

  if @stop.role == :dreaded { @after < @before } else { @after > @before }
}

pub fn Change.is_unwelcome(self) -> Bool {
  claim result == is_worse(@stop, @before, @after)

  @before != @after and not @is_welcome()
}

// An amount at an end, in hundredths of the usual one.
pub fn percent_of_usual(stop: Stop, amount: Int) -> Int {
  // It's the nearest whole number, and a half goes up.
  spec whole = flow.usual(stop.life).at(stop)
  claim if amount >= 0 and whole > 0 {
    (2 * result - 1) * whole <= 200 * amount < (2 * result + 1) * whole
  }

  usual = flow.usual(stop.life).at(stop)
  (amount * 100 + usual / 2) / usual
}

// Every end of the life, whether or not it differs.
pub fn compare(life: Life, before: Flow, after: Flow) -> List<Change> {
  claim every change in result {
    life.ends_at(change.stop)
      and change.before == before.at(change.stop)
      and change.after == after.at(change.stop)
  }

  claim every stop: Stop {
    if life.ends_at(stop) {
      any change in result { change.stop == stop }
    }
  }

  life.ends().map(stop => Change { stop, before: before.at(stop), after: after.at(stop) })
}

pub fn judge(changes: [Change]) -> Mood {
  // Each mood is given exactly when it's earned.
  spec is_helped = any it in changes { is_better(it.stop, it.before, it.after) }
  spec is_hurt = any it in changes { is_worse(it.stop, it.before, it.after) }
  claim (result == :delighted) == (is_helped and not is_hurt)
  claim (result == :torn) == (is_helped and is_hurt)
  claim (result == :miserable) == (is_hurt and not is_helped)
  claim (result == :as_ever) == (every change in changes { change.after == change.before })

  mood_for(changes.any(change => change.is_welcome()), changes.any(change => change.is_unwelcome()))
}

table mood_for(is_helped: Bool, is_hurt: Bool) -> Mood {
  true  | false => :delighted
  true  | true  => :torn
  false | true  => :miserable
  false | false => :as_ever
}

// What each mood means, given a life's usual flow and today's.
pub spec fn is_earned(mood: Mood, life: Life, usual: Flow, today: Flow) -> Bool {
  is_helped = any end: Stop {
    life.ends_at(end) and is_better(end, usual.at(end), today.at(end))
  }

  is_hurt = any end: Stop {
    life.ends_at(end) and is_worse(end, usual.at(end), today.at(end))
  }

  match mood {
    :delighted => not is_hurt and (is_helped or life == :town)
    :as_ever => not is_hurt and not is_helped and life != :town
    :torn => is_hurt and is_helped
    :miserable => is_hurt and not is_helped
  }
}

// The town dreads nothing, so all that it asks is to be left as usual.
pub fn mood_of(life: Life, snags: [Snag]) -> Mood {
  claim is_earned(result, life, flow.usual(life), flow.run(life, snags))
  claim if snags.is_empty() {
    result == (if life == :town { Mood.delighted } else { Mood.as_ever })
  }

  mood = judge(compare(life, flow.usual(life), flow.run(life, snags)))
  if life == :town and mood == :as_ever { :delighted } else { mood }
}

// Every trouble that a life has room for, taken one at a time.
pub fn possible_snags(life: Life) -> List<Snag> {
  claim every snag: Snag {
    result.has(snag) == (snag.part.life() == life and snag.part.takes(snag.shape))
  }

  life.parts().flat_map(part => part.shapes.map(shape => Snag { part, shape }))
}

// A trouble that there's still room for, and that would delight someone who has these already.
pub spec fn is_remedy(extra: Snag, life: Life, snags: [Snag]) -> Bool {
  extra.part.life() == life
    and extra.part.takes(extra.shape)
    and (every snag in snags { snag.part != extra.part })
    and would_delight(life, snags, extra)
}

pub fn remedies(life: Life, snags: [Snag]) -> List<Snag> {
  claim every extra: Snag { result.has(extra) == is_remedy(extra, life, snags) }

  possible_snags(life).filter(extra => {
    snags.all(snag => snag.part != extra.part) and would_delight(life, snags, extra)
  })
}

fn would_delight(life: Life, snags: [Snag], extra: Snag) -> Bool {
  claim result == is_earned(:delighted, life, flow.usual(life), flow.run(life, snags + [extra]))

  mood_of(life, snags + [extra]) == :delighted
}
