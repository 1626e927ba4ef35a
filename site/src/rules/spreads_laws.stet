// Why no spread is missed. None of this is built into the page.
part of spreads

// Each is on one of these parts that can take it, and they're in the order of Part's table.
pub spec fn is_spread(snags: [Snag], parts: [Part]) -> Bool {
  (every snag in snags { parts.has(snag.part) and snag.part.takes(snag.shape) })
    and every later in 0..snags.size {
      every earlier in 0..later { Int(snags[earlier].part) < Int(snags[later].part) }
    }
}

pub spec fn has_every_spread(found: [List<Snag>], parts: [Part]) -> Bool {
  every snags: List<Snag> {
    if is_spread(snags, parts) { found.has(snags) }
  }
}

proof fn one_more_part(earlier: [List<Snag>], found: [List<Snag>], parts: [Part], index: Int) {
  require 0 <= index < parts.size, lives.are_in_order(parts)
  require has_every_spread(earlier, parts[..index])

  spec part = parts[index]

  require every snags in earlier {
    found.has(snags) and every shape in part.shapes { found.has(snags + [Snag { part, shape }]) }
  }

  claim has_every_spread(found, parts[..index + 1])

  prove every snags: List<Snag> {
    if is_spread(snags, parts[..index + 1]) { found.has(snags) }
  } by {
    spread_ends(snags, parts, index)
  }
}

proof fn spread_ends(snags: [Snag], parts: [Part], index: Int) {
  require 0 <= index < parts.size, lives.are_in_order(parts), is_spread(snags, parts[..index + 1])
  claim if snags.last() is some(last) and last.part == parts[index] {
    is_spread(snags[..snags.size - 1], parts[..index])
  } else {
    is_spread(snags, parts[..index])
  }
}

pub proof fn snags_are_a_spread(cafe: Cafe, life: Life) {
  claim is_spread(cafe.snags(life), life.parts())

  lives.filter_keeps_order(life.parts(), part => cafe.trouble_on(part) is not none)
}
