// The card beside the map, which says whose life it is and how it's going.
import ./day
import ./ledger { Ledger }
import ./rules/flow
import ./rules/lives { Life }
import ./rules/mood { Change }
import ./rules/week { Order }
import ./story/cast
import ./story/orders

pub view LifeCard(life: Life) {
  live profile = cast.profile(life)
  live ends = mood.compare(life, flow.usual(life), day.cafe.flow(life))

  <aside class="life-card" aria-label="About {life.title}">
    <header>
      <hgroup><h2>{@profile.name}</h2><p>{@profile.job}</p></hgroup>
      <button class="small" on.click={day.ask_for_hint()}>"Hint"</button>
    </header>
    <blockquote>{cast.remark(day.cafe, life)}</blockquote>
    <h3>"What gets through " <small>"(100% is usual)"</small></h3>
    <ul class="gauges">
      for end in @ends { <Gauge end={end}/> }
    </ul>
    <Ledger/>
  </aside>
}

view Gauge(end: Change) {
  live percent = mood.percent_of_usual(end.stop, end.after)
  live order: Order? = if week.order_of(day.cafe.weekday) is some(it) and it.end == end.stop {
    some(it)
  } else {
    none
  }

  <li class="gauge" class.better={end.is_welcome()} class.worse={end.is_unwelcome()}>
    <span class="end-name">{end.stop.label}</span>
    <small>
      if end.stop.role == :dreaded { "wants less" } else { "wants more" }
    </small>
    <b>"{@percent}%"</b>
    // The usual amount is halfway along the bar.
    <span class="bar">
      <span style.width="{min(@percent, 200) / 2}%"></span>
      if @order is some(order) { <i class="flag" style.left="{order.percent / 2}%"></i> }
    </span>
    if @order is some(order) { <span class="order">"Order: {orders.target(order)}"</span> }
  </li>
}
