// The scrapbook, which keeps every episode that's been seen and leaves a gap for each other.
import widgets/dialog
import ./art/marks { Inline, ShapeSign }
import ./art/people { Diner, seat_box }
import ./comic { Comic }
import ./day
import ./rules/flow { Snag }
import ./rules/lives { Life }
import ./rules/mood
import ./story/clippings { Clipping }

pub view Scrapbook(on.close) {
  var rereading: Clipping? = none

  <dialog.Dialog class="scrapbook" aria-label="Scrapbook" on.close={on.close()}>
    <header>
      <h2>"Scrapbook"</h2>
      <p>"{day.clippings.count_found()} of {clippings.every_snag().size} episodes found"</p>
      <button on.click={on.close()}>"Close"</button>
    </header>
    for life in Life.all {
      <section class="life-{life.name}" aria-label={life.title}>
        <svg viewBox={seat_box} aria-hidden="true">
          <Diner life={life} mood={some(:as_ever)}/>
        </svg>
        <ul>
          for index, snag in mood.possible_snags(life) key index {
            <li><Entry snag={snag} on.reread={@rereading = value}/></li>
          }
        </ul>
      </section>
    }
  </dialog.Dialog>
  if @rereading is some(clipping) {
    <Comic episode={clipping.episode()} slice={clipping.slice()} on.close={@rereading = none}>
      <p class="footnote">"This is how it goes when it’s the only trouble in that life."</p>
    </Comic>
  }
}

view Entry(snag: Snag, on.reread: Clipping) {
  if day.clippings.find(snag) is some(clipping) {
    <button class="entry plain" on.click={on.reread(clipping)}>
      {clipping.episode().script().title}
    </button>
  } else {
    <span class="entry gap">
      <Inline><ShapeSign shape={snag.shape}/></Inline>
      <span class="sr-only">"{snag.shape.with_article} on "</span>
      {snag.part.label}
    </span>
  }
}
