// What happens when a shape of trouble lands on a part. There's a script for each that can.
import ../rules/flow { Snag }
import ../rules/lives { Life, Part, Shape, Stop }
import ./scripts/asha
import ./scripts/augustus
import ./scripts/bram
import ./scripts/nell
import ./scripts/odile
import ./scripts/tomas
import ./scripts/town
import ../rules/mood

// The twist is what the trouble does to the part, and the aftermath is what that does to a life
// that has no other trouble.
pub data Script {
  part: Part,
  shape: Shape,
  title: Text,
  twist: Text,
  aftermath: Text,
  // What the aftermath was written from: each end that changes, and its percent of the usual.
  figures: List<(Stop, Int)>,
  quote: Text,
}

table scripts_of(life: Life) -> [Script] {
  :town     => town.scripts
  :odile    => odile.scripts
  :bram     => bram.scripts
  :tomas    => tomas.scripts
  :asha     => asha.scripts
  :augustus => augustus.scripts
  :nell     => nell.scripts
}

pub fn for_snag(snag: Snag) -> Script {
  scripts_of(snag.part.life()).first_where(it => it.part == snag.part and it.shape == snag.shape)
    else panic("every trouble that can land has a script")
}

fn true_figures(snag: Snag) -> List<(Stop, Int)> {
  life = snag.part.life()
  mood.compare(life, flow.usual(life), flow.run(life, [snag]))
    .filter(end => end.after != end.before)
    .map(end => (end.stop, mood.percent_of_usual(end.stop, end.after)))
}

// Every trouble that can land has a script, whose figures are the network's. If a change to a life
// breaks this, the test below names the script. Reread its prose before you mend its figures.
const are_scripts_true: Bool = Life.all.all(life => {
  mood.possible_snags(life).all(snag => for_snag(snag).figures == true_figures(snag))
})

claim are_scripts_true

test "each script's figures are what its trouble really does" {
  for life in Life.all {
    for Script { part, shape, title, figures, .. } in scripts_of(life) {
      expect (title, figures) == (title, true_figures(Snag { part, shape }))
    }
  }
}

test "there's one script for each trouble that can land, and no other" {
  for life in Life.all {
    written = scripts_of(life).map(it => Snag { part: it.part, shape: it.shape })
    expect written == mood.possible_snags(life)
  }
}
