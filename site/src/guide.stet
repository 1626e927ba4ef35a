// The page's instructions.
import widgets/dialog
import ./art/marks { Inline, ShapeSign }
import ./art/toast { Toast, slice_box }
import ./rules/lives { Shape }
import ./rules/troubles { Slice, Trouble }
import ./story/prose { capitalized }

table effect_of(shape: Shape) -> Str {
  :blockage => "lets nothing by, so the flow goes another way if it can."
  :leak     => "loses half of what comes. Now and then, that turns up somewhere else."
  :circle   => "keeps all that comes, going round and round."
}

table example_of(shape: Shape) -> Trouble {
  :blockage => :jam
  :leak     => :pipe
  :circle   => :carousel
}

pub view Guide(on.close) {
  <dialog.Dialog class="guide" aria-label="How it works" on.close={on.close()}>
    <h2 tabindex="-1" autofocus>"How it works"</h2>
    <p>
      "You can’t get rid of a trouble, but one person’s trouble is another’s relief. "
      "Find a home for all six that delights the town and every customer who’s in."
    </p>
    <ol>
      <li><b>"Scrape "</b> "a trouble off any map. What it was holding up flows again."</li>
      <li><b>"Look "</b> "into a customer’s life, and see what they’d be glad to lose."</li>
      <li>
        <b>"Serve "</b>
        "the slice, by pressing a plate or dragging it there. "
        "It settles on a free part with room for its shape: one of its own flavor if it can, "
        "and then the nearest in size. A wider stream is a larger part, unless a trouble has swollen it. "
        "To be sure, press a sign on the map, and read its part’s size in the notice above."
      </li>
    </ol>
    <ul>
      for shape in Shape.all { <Specimen shape={shape}/> }
    </ul>
    <p>
      <b>"The cook’s secret: "</b>
      "a trouble keeps its shape, but tastes of whatever it was last scraped from. "
      "So it may have to pass through one customer to be right for another."
    </p>
    <p>
      <b>"Close up "</b>
      "prints the evening paper. The pigeon takes any leftovers home, to where they are on Monday morning, "
      "and each counts as a slice served. If that part is taken, or it would be a shortcut that beats the cook, "
      "the pigeon eats them as usual. One Undo puts them all back on toast."
    </p>
    <h3>"A whole week"</h3>
    <p>
      <b>"Week "</b>
      "lets you begin any of seven days. An empty chair is someone who’s away, and can’t be served. "
      "Most days have an order, which is a figure for one gauge to reach, and is marked on it. "
      "A day is perfect when nothing’s on toast, the town and everyone who’s in are delighted, "
      "and any order is met."
    </p>
    <p>
      "Par is the fewest slices that will do it, and your best is the fewest that you’ve used. "
      <b>"Start over "</b> "begins the same day again, and never loses a best."
    </p>
    <p>
      "If you’re stuck, " <b>"Hint "</b> "says what one diner needs, and " <b>"What next? "</b>
      "names a move on a shortest way to a perfect day, with the slices still to go. "
      "Someone who’s delighted may have to eat more. A best counts with or without help."
    </p>
    <footer><button class="primary" on.click={on.close()}>"Back to the café"</button></footer>
  </dialog.Dialog>
}

view Specimen(shape: Shape) {
  trouble = example_of(shape)

  <li>
    <svg viewBox={slice_box} aria-hidden="true">
      <Toast slice={Slice { trouble, flavor: trouble.home.flavor }}/>
    </svg>
    <p>
      <b><Inline><ShapeSign shape={shape}/></Inline>" {capitalized(shape.with_article)} "</b>
      {effect_of(shape)}
    </p>
  </li>
}
