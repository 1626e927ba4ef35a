import icons { Icon }
import site
import widgets/floating
import widgets/tabs
import widgets/tooltips
import ./calendar { Calendar }
import ./comic { Comic }
import ./counter { Counter }
import ./day
import ./gazette { Gazette }
import ./guide { Guide }
import ./life_card { LifeCard }
import ./life_window { LifeWindow }
import ./rules/week
import ./scrapbook { Scrapbook }
import ./story/orders

const config = site.Config {
  // The cook's longest search is five times as fast in Wasm, which keeps it well within a second.
  wasm: ["site/src/rules/search"],
  // These are for public/needs_wasm.js, which speaks up if Wasm is off. It reads no attributes.
  permissions: [:code_in_public_folder, :script_reads(:in_index_html, :only_text)],
}

type Booklet = guide | scrapbook | calendar

view Page() {
  var booklet: Booklet? = none

  <div class="cafe light">
    <Awning on.open={@booklet = value}/>
    <main>
      <tabs.Panel id="lives" class="scene life-{day.visiting.name}">
        <LifeWindow/>
        <LifeCard life={day.visiting} key={day.visiting}/>
      </tabs.Panel>
      <Counter/>
    </main>
    <tooltips.Tooltips placement={floating.Placement { side: :top, align: :center }}/>
    if day.last_meal is some(meal) {
      <Comic episode={meal.episode} slice={meal.slice} on.close={day.clear_table()}>
        <p class="footnote"><b>"Why there? "</b> {meal.reason}</p>
      </Comic>
    }
    if day.paper is some(report) { <Gazette report={report}/> }
    if @booklet == some(:guide) { <Guide on.close={@booklet = none}/> }
    if @booklet == some(:scrapbook) { <Scrapbook on.close={@booklet = none}/> }
    if @booklet == some(:calendar) { <Calendar on.close={@booklet = none}/> }
  </div>
}

view Awning(on.open: Booklet) {
  live diners = day.cafe.weekday.diners()
  live delighted = @diners.count(life => day.cafe.mood(life) == :delighted)

  <header class="awning">
    <h1>"Trouble " <em>"on"</em> " Toast"</h1>
    <p class="score">"{@delighted} of {@diners.size} delighted"</p>
    <nav aria-label="The day">
      <Tool
        label="How it works"
        data-tip="Read the rules of the café"
        icon={icons.circle_question_mark}
        on.click={on.open(:guide)}
      />
      <Tool
        label="Scrapbook"
        data-tip="Read the episodes that you’ve found"
        icon={icons.book_heart}
        on.click={on.open(:scrapbook)}
      />
      <Tool
        label="Undo"
        data-tip="Take back the last move"
        icon={icons.undo_2}
        disabled={not day.can_undo}
        on.click={day.take_back()}
      />
      <Tool
        label="Start over"
        data-tip="Go back to this morning"
        icon={icons.sunrise}
        on.click={day.start_over()}
      />
      <button class="closing" data-tip="See what the evening paper says" on.click={day.close_up()}>
        "Close up"
      </button>
    </nav>
    <Today on.open_week={on.open(:calendar)}/>
  </header>
}

view Today(on.open_week) {
  <div id="today" class="today">
    <button class="small" data-tip="Choose a day" on.click={on.open_week()}>
      <Icon name={icons.calendar_days}/>"Week"
    </button>
    <b class="weekday">{day.cafe.weekday.title}</b>
    if week.order_of(day.cafe.weekday) is some(order) {
      is_met = day.cafe.unmet_order() is none
      <p>
        <span class="order">"Order: {orders.in_full(order)}"</span> " "
        <b class="verdict" class.met={is_met}>
          if is_met { "Met" } else { "Not met" }
        </b>
      </p>
    }
    <button
      class="small ask"
      data-tip="Ask the cook for the next move"
      on.click={day.ask_what_next()}
    >
      <Icon name={icons.chef_hat}/>"What next?"
    </button>
  </div>
}

// A narrow screen shows only the icon.
view Tool(label: Str, icon: icons.Drawing, ...button) {
  <button class="tool" aria-label={label} ...>
    <Icon name={icon}/><span>{label}</span>
  </button>
}
