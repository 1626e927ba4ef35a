// The three pictures of an episode: the bite, the trouble taking hold, and the aftermath.
import icons { Drawing, Icon }
import ../rules/flow
import ../rules/lives { Shape }
import ../rules/troubles { Slice }
import ../story/episode { Episode }
import ./geometry { Curve, Point }
import ./marks { StopPicture }
import ./people { Diner }
import ./rooms { CafeRoom, Room, Tabletop }
import ./stream { Stream }
import ./toast { Toast }
import ./trouble_art { TroubleArt }

view Picture(children: view()) {
  <svg class="picture" viewBox="0 0 300 230" aria-hidden="true">children()</svg>
}

pub view BitePanel(episode: Episode, slice: Slice) {
  <Picture>
    <CafeRoom/>
    <g transform="translate(130 202) scale(1.2)"><Diner life={episode.life()} mood={none}/></g>
    <Tabletop/>
    <ellipse class="ink white" cx="215" cy="213" rx="58" ry="10"/>
    <g transform="translate(212 152) rotate(10) scale(0.92)">
      <g class="munch"><Toast slice={slice}/></g>
    </g>
  </Picture>
}

const close_up = Curve {
  start: Point { x: 36.0, y: 172.0 },
  control: Point { x: 150.0, y: 150.0 },
  end: Point { x: 264.0, y: 172.0 },
}

pub view TwistPanel(episode: Episode) {
  live part = episode.part
  live passage = flow.run(episode.life(), episode.snags_after()).along(@part)
  live has_queue = episode.trouble.shape == :blockage and not episode.is_dry()

  <Picture>
    for ray in 0..12 {
      <path
        class="ray"
        transform="translate(150 120) rotate({ray * 30})"
        d="M 0 0 l -28 -220 h 56 z"
      />
    }
    <Stream part={@part} curve={close_up} passage={@passage} has_queue={@has_queue}/>
    <g transform="{close_up.start.translation()} scale(0.8)"><StopPicture stop={@part.from}/></g>
    <g transform="{close_up.end.translation()} scale(0.8)"><StopPicture stop={@part.to}/></g>
    <text class="stop-label" x="8" y="218">{@part.from.label}</text>
    <text class="stop-label" x="292" y="218" text-anchor="end">{@part.to.label}</text>
    <g transform="translate(150 130) scale(1.45)">
      <g class="landing"><TroubleArt trouble={episode.trouble}/></g>
    </g>
    <text class="noise" transform="translate(150 48) rotate(-6)">{episode.manner().noise}</text>
  </Picture>
}

pub view AftermathPanel(episode: Episode) {
  <Picture>
    <Room life={episode.life()}/>
    <g transform="translate(150 202) scale(1.15)">
      <Diner life={episode.life()} mood={episode.reaction()}/>
    </g>
    <Tabletop/>
    if not episode.is_dry() {
      <g class={episode.part.current.name}>
        <Props prop={episode.script().prop} shape={episode.trouble.shape}/>
      </g>
    }
  </Picture>
}

const heap: List<(Int, Int)> = [
  (22, 204), (56, 206), (90, 208), (38, 176), (72, 178), (54, 148), (232, 210),
]

// The trouble's shape shows in what happens to the script's prop: it piles up, drips or circles.
view Props(prop: Drawing, shape: Shape) {
  match shape {
    :blockage => for index, spot in heap key index {
      <g class="heaped" transform="translate({spot.0} {spot.1}) rotate({index * 37 % 50 - 25})">
        <Prop drawing={prop}/>
      </g>
    }
    :leak => for index, x in [30, 228, 74, 272] key index {
      <g transform="translate({x} {110 + index * 24})">
        <g class="drip" style.animation-delay="{-index * 650}ms"><Prop drawing={prop}/></g>
      </g>
    }
    :circle => <g transform="translate(150 140)">
      for index in 0..6 {
        <g class="orbit" style.--turn="{index * 60}deg"><Prop drawing={prop}/></g>
      }
    </g>
  }
}

view Prop(drawing: Drawing) {
  <g class="prop">
    <circle class="ink fine tinted" r="19"/>
    <Icon name={drawing} class="medallion-icon" x="-13" y="-13" width="26" height="26"/>
  </g>
}
