import widgets/tabs
import ./counter { Counter }
import ./day
import ./life_card { LifeCard }
import ./life_window { LifeWindow }

view Page() {
  <div class="cafe light">
    <header class="awning"><h1>"Trouble " <em>"on"</em> " Toast"</h1></header>
    <main>
      <tabs.Panel id="lives" class="scene life-{day.visiting.name}">
        <LifeWindow/>
        <LifeCard life={day.visiting} key={day.visiting}/>
      </tabs.Panel>
      <Counter/>
    </main>
  </div>
}
