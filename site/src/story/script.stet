// What happens when a shape of trouble lands on a part. There's a script for each that can.
import icons { Drawing }
import ../rules/flow { Snag }
import ../rules/lives { Life, Part, Shape }
import ./scripts/asha
import ./scripts/augustus
import ./scripts/bram
import ./scripts/nell
import ./scripts/odile
import ./scripts/tomas
import ./scripts/town
import ../rules/mood

// The twist is what the trouble does to the part, and the aftermath is what that does to a life
// that has no other trouble. The prop is the thing that piles up, drips or circles in the picture.
pub data Script {
  part: Part,
  shape: Shape,
  title: Text,
  prop: Drawing,
  twist: Text,
  aftermath: Text,
  quote: Text,
}

table scripts_of(life: Life) -> [Script] {
  :town     => town.scripts
  :odile    => odile.scripts
  :bram     => bram.scripts
  :tomas    => tomas.scripts
  :asha     => asha.scripts
  :augustus => augustus.scripts
  :nell     => nell.scripts
}

pub fn for_snag(snag: Snag) -> Script {
  scripts_of(snag.part.life()).first_where(it => it.part == snag.part and it.shape == snag.shape)
    else panic("every trouble that can land has a script")
}

test "there's one script for each trouble that can land, and no other" {
  for life in Life.all {
    written = scripts_of(life).map(it => Snag { part: it.part, shape: it.shape })
    expect written == mood.possible_snags(life)
  }
}
