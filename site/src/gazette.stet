// The evening paper, which reports on the day when the café closes.
import widgets/dialog
import ./art/people { Diner }
import ./art/trouble_art { TroubleArt }
import ./day
import ./story/report { Column, Report }
import ./story/prose { capitalized }

pub view Gazette(report: Report) {
  live tomorrow = if report.is_perfect() { report.weekday.next() } else { none }

  <dialog.Dialog class="gazette" aria-label="The evening paper" on.close={day.reopen()}>
    <p class="masthead" tabindex="-1" autofocus>"The Evening Crumb"</p>
    <p class="edition">"{report.weekday.title}’s edition"</p>
    <h2>{report.headline().text}</h2>
    <p class="summary">{report.summary()}</p>
    if report.word_on_order() is some(words) { <p class="order">{words}</p> }
    if report.word_on_leftovers() is some(words) { <p class="leftovers">{words}</p> }
    <ul class.perfect={report.is_perfect()}>
      for column in report.columns { <Portrait column={column}/> }
    </ul>
    <footer>
      <button on.click={day.reopen()}>"Keep serving"</button>
      <button class.primary={@tomorrow is none} on.click={day.start_over()}>"Start over"</button>
      if @tomorrow is some(weekday) {
        <button class="primary" on.click={day.begin(weekday)}>"On to {weekday.title}"</button>
      }
    </footer>
  </dialog.Dialog>
}

view Portrait(column: Column) {
  live had = column.troubles.map(trouble => copy trouble.label).join(", ")

  <li class="life-{column.life.name}">
    <svg viewBox="-65 -140 130 140" aria-hidden="true">
      <g class="sitter"><Diner life={column.life} mood={column.mood}/></g>
      for index, trouble in column.troubles key trouble {
        <g transform="translate({43 - index % 2 * 86} {-20 - index / 2 * 44}) scale(0.48)">
          <TroubleArt trouble={trouble}/>
        </g>
      }
    </svg>
    <h3>{column.life.title}</h3>
    <span class="mood {column.mood.name}">{column.mood.label}</span>
    <p>
      if @had.is_empty() { "No trouble" } else { {capitalized(@had)} }
    </p>
  </li>
}
