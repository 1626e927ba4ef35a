// The week's seven days, to choose from.
import widgets/dialog
import ./day
import ./rules/week { Weekday }
import ./story/diary
import ./story/orders

pub view Calendar(on.close) {
  <dialog.Dialog class="calendar" aria-label="The week" on.close={on.close()}>
    <header>
      <h2>"The week"</h2>
      <button on.click={on.close()}>"Close"</button>
    </header>
    <ul>
      for weekday in Weekday.all {
        <li>
          <DayCard
            weekday={weekday}
            on.choose={
              day.begin(weekday)
              on.close()
            }
          />
        </li>
      }
    </ul>
  </dialog.Dialog>
}

view DayCard(weekday: Weekday, on.choose) {
  live is_today = weekday == day.cafe.weekday

  <button
    class="day-card plain"
    aria-label={weekday.title}
    aria-describedby="about-{weekday.name}"
    aria-current={if @is_today { some("date") } else { none }}
    autofocus={@is_today}
    on.click={on.choose()}
  >
    <b class="weekday">{weekday.title}</b>
    <span class="about" id="about-{weekday.name}">
      <i class="story">{diary.story(weekday)}</i>
      <span class="absences">{diary.absences(weekday)}</span>
      <span class="order">
        if week.order_of(weekday) is some(order) {
          "Order: {orders.in_full(order)}"
        } else {
          "No order"
        }
      </span>
      <span class="record">
        <span class="par">"Par {weekday.par}"</span> " "
        if day.bests.on(weekday) is some(best) {
          <span class="best">"Best {best}"</span>
        } else {
          <span class="no-best">"No best yet"</span>
        }
      </span>
    </span>
  </button>
}
