// An episode tells what one trouble did to a life, given the others that were there already.
import ../rules/flow { Snag }
import ../rules/lives { Life, Part, Stop }
import ../rules/mood { Change, Mood }
import ../rules/troubles { Trouble }
import ./outcome
import ./script { Script }

pub data Episode { trouble: Trouble, part: Part, others: List<Snag> = [] }

pub data Telling { title: Text, twist: Text, aftermath: Text, quote: Text }

pub fn Episode.life(self) -> Life { @part.life() }

pub fn Episode.snag(self) -> Snag { Snag { part: @part, shape: @trouble.shape } }

pub fn Episode.script(self) -> Script { script.for_snag(@snag()) }

pub fn Episode.snags_after(self) -> List<Snag> { @others + [@snag()] }

// The ends of the life that the trouble made a difference to.
pub fn Episode.changes(self) -> List<Change> {
  (before, after) = (flow.run(@life(), @others), flow.run(@life(), @snags_after()))
  mood.compare(@life(), before, after).filter(change => change.before != change.after)
}

// How the diner takes this trouble, whatever they think of the others.
pub fn Episode.reaction(self) -> Mood { mood.judge(@changes()) }

// Whether other troubles have left nothing flowing for this one to spoil.
pub fn Episode.is_dry(self) -> Bool { flow.run(@life(), @others).at(@part.from) == 0 }

// As much as a script's prose says of an amount.
type Level = nothing | less | usual | more

table level_of(percent: Int) -> Level {
  0      => :nothing
  1..=99 => :less
  100    => :usual
  else   => :more
}

// Whether the same ends rise and fall as in a script's figures, and each to the same level.
fn Episode.bears_out(self, figures: [(Stop, Int)]) -> Bool {
  outcomes = @changes().map(change => {
    percent = mood.percent_of_usual(change.stop, change.after)
    (change.stop, change.after > change.before, level_of(percent))
  })

  outcomes == figures.map(((end, percent)) => (end, percent > 100, level_of(percent)))
}

// A script's aftermath is only told if the other troubles have left it true.
pub fn Episode.telling(self) -> Telling {
  if @is_dry() { return @quiet_telling() }
  Script { title, twist, aftermath, figures, quote, .. } = @script()
  if @bears_out(figures) { return Telling { title, twist, aftermath, quote } }

  Telling {
    title,
    twist,
    aftermath: @crowded_aftermath(),
    quote: if @life() == :town { "Coo. (One thing after another.)" } else { shrug(@reaction()) },
  }
}

fn Episode.crowded_aftermath(self) -> Text {
  changes = @changes()
  if changes.is_empty() {
    others = if @others.size == 1 { "trouble" } else { "troubles" }
    return "With the other {others} there, this one makes no difference."
  }

  changes.map(change => Text(outcome.tell(change))).join(" ")
}

fn Episode.quiet_telling(self) -> Telling {
  Telling {
    title: "Nothing Doing",
    twist: "Another trouble has got in ahead of it, and nothing is coming this way.",
    aftermath: "It makes itself comfortable, and waits for the flow to come back.",
    quote: "Was that it?",
  }
}

table shrug(reaction: Mood) -> Str {
  :delighted => "Well, that’s a help."
  :torn      => "You win some, I suppose."
  :as_ever   => "Honestly, I hardly noticed."
  :miserable => "Oh, not that as well."
}

// How each trouble tastes, how it turns up and what it sounds like.
pub data Manner { taste: Literal, arrival: Literal, noise: Literal }

pub fn Episode.manner(self) -> Manner { manner_of(@trouble) }

table manner_of(trouble: Trouble) -> Manner {
  :jam      => Manner { taste: "Crunchy. Is that a bus?", arrival: "pulls up across", noise: "BEEP!" }
  :goose    => Manner { taste: "It’s biting back.", arrival: "takes a stand on", noise: "HONK!" }
  :pipe     => Manner { taste: "A little soggy.", arrival: "lets go all over", noise: "SPLOOSH!" }
  :purse    => Manner { taste: "There’s less than there was.", arrival: "comes unstitched on", noise: "PLINK!" }
  :meeting  => Manner { taste: "Chewy. Still chewy.", arrival: "is called to order on", noise: "AHEM!" }
  :carousel => Manner { taste: "This will repeat on me.", arrival: "starts up on", noise: "OOM-PAH!" }
}
