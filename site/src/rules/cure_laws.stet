// The lemmas by which a cure is proved to be the least. None of this is built into the page.
part of cure

spec fn is_spared(cafe: Cafe, snag: Snag, scrapes: [Trouble]) -> Bool {
  not (cafe.trouble_on(snag.part) is some(trouble) and scrapes.has(trouble))
}

spec fn among(troubles: [Trouble], chosen: [Trouble]) -> [Trouble] {
  troubles.filter(trouble => chosen.has(trouble))
}

proof fn only_those_present_count(cafe: Cafe, life: Life, scrapes: [Trouble]) {
  spec present = among(cafe.troubles_in(life), scrapes)
  claim cafe.snags(life).filter(snag => is_spared(cafe, snag, scrapes))
    == cafe.snags(life).filter(snag => is_spared(cafe, snag, present))

  prove every trouble: Trouble {
    present.has(trouble) == (scrapes.has(trouble) and cafe.is_in(trouble, life))
  }

  filter_same(
    cafe.snags(life),
    snag => is_spared(cafe, snag, scrapes),
    snag => is_spared(cafe, snag, present),
  )
}

proof fn scraping_all_spares_none(cafe: Cafe, life: Life) {
  spec everything = among(cafe.troubles_in(life), cafe.troubles_in(life))
  claim cafe.snags(life).filter(snag => is_spared(cafe, snag, everything)).is_empty()

  prove every trouble: Trouble { everything.has(trouble) == cafe.is_in(trouble, life) }
}
