import ./life_map { LifeMap }
import ./rules/lives { Life }

view Page() {
  var life = Life.town

  <div class="cafe light">
    <header class="awning"><h1>"Trouble " <em>"on"</em> " Toast"</h1></header>
    <main class="scene life-{@life.name}">
      <div class="window"><LifeMap life={@life} key={@life}/></div>
    </main>
    <nav>
      for other in Life.all { <button on.click={@life = other}>{other.title}</button> }
    </nav>
  </div>
}
