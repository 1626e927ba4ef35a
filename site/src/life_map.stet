// The map of one life: its stops, and the parts that join them.
import ./art/marks { Medallion, ShapeSign }
import ./art/stream { Stream }
import ./rules/flow
import ./rules/lives { Life, Part, Stop }
import ./screen

pub view LifeMap(life: Life) {
  live today = flow.usual(life)

  <svg
    class="map"
    viewBox="0 0 {screen.sheet.width} {screen.sheet.height}"
    role="group"
    aria-label="Map: {life.title}"
  >
    for part in life.parts() {
      <Stream part={part} curve={screen.sheet.curve(part)} passage={@today.along(part)}/>
    }
    for stop in life.stops() { <StopMark stop={stop}/> }
    for part in life.parts() { <PartMark part={part}/> }
  </svg>
}

view StopMark(stop: Stop) {
  <g class="stop {stop.role.name}" transform={screen.sheet.position(stop).translation()}>
    <Medallion drawing={marks.icon_of(stop)}/>
    <text class="stop-name" y="49">{stop.label}</text>
  </g>
}

view PartMark(part: Part) {
  <g class="part" transform={screen.sheet.curve(part).middle().translation()}>
    for index, shape in part.shapes key index {
      <g class="socket" transform="translate({index * 28 - (part.shapes.size - 1) * 14} 0)">
        <title>"Can take {shape.with_article}"</title>
        <circle r="13"/>
        <ShapeSign shape={shape}/>
      </g>
    }
    <text class="part-name" y="32">{part.label}</text>
  </g>
}
