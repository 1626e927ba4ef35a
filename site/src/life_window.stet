// The café's window, which shows one life, with a line of advice above it and a key below.
import ./art/marks { Inline, ShapeSign, Token }
import ./day
import ./life_map { LifeMap }
import ./rules/lives { Flavor, Shape }
import ./story/cast

pub view LifeWindow() {
  <div class="window">
    <p id="notice" class="notice" class.refusal={day.notice.is_refusal} role="status">
      {day.notice.text}
    </p>
    <p class="remark">"“{cast.remark(day.cafe, day.visiting)}”"</p>
    <LifeMap life={day.visiting} key={day.visiting}/>
    <Legend/>
  </div>
}

view Legend() {
  <p class="legend">
    <span>
      <b>"Flavors"</b>
      for flavor in Flavor.all {
        <span class="swatch {flavor.name}">
          <Inline><Token flavor={flavor}/></Inline>{flavor.name}
        </span>
      }
    </span>
    <span>
      <b>"Room for"</b>
      for shape in Shape.all {
        <span><Inline><ShapeSign shape={shape}/></Inline>{shape.with_article}</span>
      }
    </span>
  </p>
}
