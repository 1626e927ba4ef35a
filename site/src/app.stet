import widgets/tabs
import ./comic { Comic }
import ./counter { Counter }
import ./day
import ./life_card { LifeCard }
import ./life_window { LifeWindow }

view Page() {
  <div class="cafe light">
    <header class="awning"><h1>"Trouble " <em>"on"</em> " Toast"</h1></header>
    <main>
      <tabs.Panel id="lives" class="scene life-{day.visiting.name}">
        <LifeWindow/>
        <LifeCard life={day.visiting} key={day.visiting}/>
      </tabs.Panel>
      <Counter/>
    </main>
    if day.last_meal is some(meal) {
      <Comic episode={meal.episode} slice={meal.slice} on.close={day.clear_table()}>
        <p class="footnote"><b>"Why there? "</b> {meal.reason}</p>
      </Comic>
    }
  </div>
}
