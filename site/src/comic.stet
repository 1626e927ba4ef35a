// An episode, told as a comic strip.
import widgets/dialog
import ./art/panels { AftermathPanel, BitePanel, TwistPanel }
import ./rules/mood { Change }
import ./rules/troubles { Slice }
import ./story/episode { Episode }
import ./story/prose { capitalized }

// A click outside doesn't close it, or a double click on Serve would skip the episode.
pub view Comic(episode: Episode, slice: Slice, on.close, children: view()) {
  live life = episode.life()
  live telling = episode.telling()

  <dialog.AlertDialog class="comic life-{@life.name}" aria-label="Episode" on.close={on.close()}>
    <hgroup tabindex="-1" autofocus>
      <p>"{capitalized(@life.diner)} and {episode.trouble.label}, in"</p>
      <h2>{@telling.title}</h2>
    </hgroup>
    <div class="strip">
      <figure>
        <BitePanel episode={episode} slice={slice}/>
        <q>
          if @life == :town { "Coo. ({episode.manner().taste})" } else { {episode.manner().taste} }
        </q>
        <figcaption>
          "{capitalized(@life.diner)} has {episode.trouble.label} on toast. It tastes of {slice.flavor.name}."
        </figcaption>
      </figure>
      <figure>
        <TwistPanel episode={episode}/>
        <figcaption>
          "It {episode.manner().arrival} " <b>{episode.part.label}</b> ". {@telling.twist}"
        </figcaption>
      </figure>
      <figure>
        <AftermathPanel episode={episode}/>
        <q>{@telling.quote}</q>
        <figcaption>{@telling.aftermath}</figcaption>
      </figure>
    </div>
    <footer>
      <div>
        <ul class="changes" aria-label="What changed">
          for change in episode.changes() { <ChangeChip change={change}/> }
          if episode.changes().is_empty() { <li>"Nothing changes"</li> }
        </ul>
        children()
      </div>
      <button class="primary" on.click={on.close()}>"Carry on"</button>
    </footer>
  </dialog.AlertDialog>
}

view ChangeChip(change: Change) {
  (before, after) = (
    mood.percent_of_usual(change.stop, change.before),
    mood.percent_of_usual(change.stop, change.after),
  )

  <li class={if change.is_welcome() { "better" } else { "worse" }}>
    "{change.stop.label}: {before}% → {after}%"
  </li>
}
