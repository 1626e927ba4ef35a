// The episodes that someone has seen, which outlast the day.
import json { Json }
import ../rules/flow { Snag }
import ../rules/lives { Flavor, Life, Part }
import ../rules/troubles { Slice, Trouble }
import ./episode { Episode }
import ../rules/mood

pub data Clipping { trouble: Trouble, flavor: Flavor, part: Part }
pub data Clippings { all: List<Clipping> = [] }

pub Clipping is Json
pub Clippings is Json

pub fn Clipping.slice(self) -> Slice { Slice { trouble: @trouble, flavor: @flavor } }

// A clipping is told again as it goes when it's the only trouble in the life.
pub fn Clipping.episode(self) -> Episode { Episode { trouble: @trouble, part: @part } }

pub fn Clippings.find(self, snag: Snag) -> Clipping? {
  @all.first_where(clipping => clipping.episode().snag() == snag)
}

// The first of each episode is the one that's kept.
pub fn Clippings.add(edit self, clipping: Clipping) {
  if @find(clipping.episode().snag()) is none { @all.push(clipping) }
}

pub fn every_snag() -> List<Snag> { Life.all.flat_map(life => mood.possible_snags(life)) }

pub fn Clippings.count_found(self) -> Int { every_snag().count(snag => @find(snag) is not none) }
