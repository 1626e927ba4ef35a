// The map of one life: its stops, the parts that join them, and the troubles on those.
import ./art/geometry { Curve, Point }
import ./art/marks { ShapeSign, StopPicture }
import ./art/stream { Reach, Stream }
import ./art/toast { Knife }
import ./art/town { Countryside }
import ./art/trouble_art { TroubleArt }
import ./day
import ./rules/flow
import ./rules/lives { Life, Part, Stop }
import ./rules/troubles { Trouble }
import ./screen
import ./story/places

pub view LifeMap(life: Life) {
  live today = day.cafe.flow(life)

  <svg
    class="map"
    viewBox="0 0 {screen.sheet.width} {screen.sheet.height}"
    role="group"
    aria-label="Map: {life.title}"
  >
    if life == :town { <Countryside sheet={screen.sheet}/> }
    for part in life.parts() { <Runoff part={part} amount={@today.along(part).leaks}/> }
    for part in life.parts() {
      is_blocked = day.cafe.trouble_on(part)?.shape == some(:blockage)
      <Stream
        part={part}
        curve={screen.sheet.curve(part)}
        passage={@today.along(part)}
        has_queue={is_blocked and @today.at(part.from) > 0}
      />
    }
    for stop in life.stops() { <StopMark stop={stop}/> }
    for part in life.parts() { <PartMark part={part}/> }
  </svg>
}

// What leaks from a part, if it turns up somewhere else.
view Runoff(part: Part, amount: Int) {
  stop = part.drips_to else return
  (start, end) = (screen.sheet.curve(part).middle(), screen.sheet.position(stop))

  <g class="runoff {part.flavor.name}">
    <Reach
      part={part}
      curve={Curve { start, control: start.toward(end, 0.5), end }}
      amount={amount}
    />
  </g>
}

view StopMark(stop: Stop) {
  <g class="stop" transform={screen.sheet.position(stop).translation()}>
    <StopPicture stop={stop}/>
    <text class="stop-name" y="49">{stop.label}</text>
  </g>
}

view PartMark(part: Part) {
  live plate_width = screen.sheet.name_width(part)

  <g
    class="part"
    id="part-{part.name}"
    data-part={part.name}
    transform={screen.sheet.curve(part).middle().translation()}
  >
    if day.cafe.trouble_on(part) is some(trouble) {
      <LodgedTrouble trouble={trouble}/>
    } else {
      <Sockets part={part}/>
    }
    <rect
      class="name-plate"
      x={-@plate_width / 2.0}
      y="19"
      width={@plate_width}
      height="22"
      rx="11"
    />
    <text class="part-name" y="35">{screen.sheet.name_of(part)}</text>
    if day.under_the_knife == some(part) { <g class="knife"><Knife/></g> }
  </g>
}

view LodgedTrouble(trouble: Trouble) {
  <g
    class="trouble"
    transform="scale({screen.sheet.trouble_scale}) translate(0 -12)"
    role="button"
    tabindex="0"
    aria-label="Scrape off {trouble.label}"
    data-tip="Scrape off {trouble.label}, a {trouble.size.name} {trouble.shape.name}"
    on.click={day.scrape(trouble)}
    on.keydown.enter.prevent={day.scrape(trouble)}
    on.keydown.space.prevent={day.scrape(trouble)}
  >
    <circle class="halo" cy="-4" r="46"/>
    <g class="topping"><TroubleArt trouble={trouble}/></g>
  </g>
}

// A sign for each shape of trouble that a part can take. It lights up for a slice of that shape,
// and can be pressed to read about the part, since a finger brings up no tooltip.
view Sockets(part: Part) {
  live kind = places.kind_of(part)

  for index, shape in part.shapes key index {
    <g
      class="socket"
      role="button"
      tabindex="0"
      aria-label="Room for {shape.with_article}, on {@kind}"
      data-tip="Room for {shape.with_article}, on {@kind}"
      class.inviting={day.picked?.trouble.shape == some(shape)}
      transform="translate({index * 28 - (part.shapes.size - 1) * 14} 0)"
      on.click={day.read_sign(part)}
      on.keydown.enter.prevent={day.read_sign(part)}
      on.keydown.space.prevent={day.read_sign(part)}
    >
      <circle r="13"/>
      <ShapeSign shape={shape}/>
    </g>
  }
}
