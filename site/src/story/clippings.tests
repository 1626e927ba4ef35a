import ../rules/cafe { Cafe, Refusal }
import ../rules/lives { Shape }

// Tries every way of passing the two troubles of one shape round the café.
fn reachable_snags(shape: Shape) -> Set<Snag> {
  pair = Trouble.all.filter(trouble => trouble.shape == shape)
  var reached = Set<Snag>(), tried = Set<List<cafe.Place>>(), waiting: List<Cafe> = [Cafe()]
  while waiting.pop() is some(earlier) {
    if not tried.add(pair.map(trouble => earlier.place_of(trouble))) { continue }
    for trouble in pair {
      for life in Life.all {
        var later = earlier
        _ = later.scrape(trouble)
        part = later.serve(trouble, life) catch Refusal(_) { continue }
        _ = reached.add(Snag { part, shape })
        waiting.push(later)
      }
    }
  }

  reached
}

test "every episode in the scrapbook can be reached" {
  reached = Shape.all.map(shape => reachable_snags(shape))
  expect every_snag().filter(snag => not reached[Int(snag.shape)].has(snag)) == []
}
