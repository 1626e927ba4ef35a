// The three pictures of an episode: the bite, the trouble taking hold, and the aftermath.
import ../rules/flow
import ../rules/mood { Change }
import ../rules/troubles { Slice }
import ../story/episode { Episode }
import ../story/outcome { Trend }
import ./geometry { Curve, Point }
import ./marks { StopPicture }
import ./people { Diner }
import ./rooms { CafeRoom, Room, Tabletop }
import ./stream { Stream }
import ./toast { Toast }
import ./trouble_art { TroubleArt }

view Picture(children: view()) {
  <svg class="picture" viewBox="0 0 300 230" aria-hidden="true">children()</svg>
}

pub view BitePanel(episode: Episode, slice: Slice) {
  <Picture>
    <CafeRoom/>
    <g transform="translate(130 202) scale(1.2)"><Diner life={episode.life()} mood={none}/></g>
    <Tabletop/>
    <ellipse class="ink white" cx="215" cy="213" rx="58" ry="10"/>
    <g transform="translate(212 152) rotate(10) scale(0.92)">
      <g class="munch"><Toast slice={slice}/></g>
    </g>
  </Picture>
}

const close_up = Curve {
  start: Point { x: 36.0, y: 172.0 },
  control: Point { x: 150.0, y: 150.0 },
  end: Point { x: 264.0, y: 172.0 },
}

pub view TwistPanel(episode: Episode) {
  live part = episode.part
  live passage = flow.run(episode.life(), episode.snags_after()).along(@part)
  live has_queue = episode.trouble.shape == :blockage and not episode.is_dry()

  <Picture>
    for ray in 0..12 {
      <path
        class="ray"
        transform="translate(150 120) rotate({ray * 30})"
        d="M 0 0 l -28 -220 h 56 z"
      />
    }
    <Stream part={@part} curve={close_up} passage={@passage} has_queue={@has_queue}/>
    <g transform="{close_up.start.translation()} scale(0.8)"><StopPicture stop={@part.from}/></g>
    <g transform="{close_up.end.translation()} scale(0.8)"><StopPicture stop={@part.to}/></g>
    <text class="stop-label" x="8" y="218">{@part.from.label}</text>
    <text class="stop-label" x="292" y="218" text-anchor="end">{@part.to.label}</text>
    <g transform="translate(150 130) scale(1.45)">
      <g class="landing"><TroubleArt trouble={episode.trouble}/></g>
    </g>
    <text class="noise" transform="translate(150 48) rotate(-6)">{episode.manner().noise}</text>
  </Picture>
}

// The ends stand in a row on the table, which is below every face and far from the speech balloon.
pub view AftermathPanel(episode: Episode) {
  live changes = episode.changes()

  <Picture>
    <Room life={episode.life()}/>
    <g transform="translate(150 202) scale(1.15)">
      <Diner life={episode.life()} mood={episode.reaction()}/>
    </g>
    <Tabletop/>
    for index, change in @changes {
      <g transform="translate({150 + (2 * index + 1 - @changes.size) * 49} 203)">
        <ChangedEnd change={change}/>
      </g>
    }
  </Picture>
}

view ChangedEnd(change: Change) {
  trend = outcome.trend_of(change)

  <g class="changed-end" data-end={change.stop.name} data-trend={trend.name}>
    <g transform="translate(-13 0) scale(0.78)"><StopPicture stop={change.stop}/></g>
    <g
      class="trend {if change.is_welcome() { "better" } else { "worse" }}"
      transform="translate(26 6)"
    >
      <circle class="ink white fine" r="17"/>
      <path d={mark_for(trend)}/>
    </g>
  </g>
}

table mark_for(trend: Trend) -> Str {
  :more    => "M 0 10 v -20 m -8 8 l 8 -8 l 8 8"
  :less    => "M 0 -10 v 20 m -8 -8 l 8 8 l 8 -8"
  :nothing => "M -7.5 -7.5 l 15 15 m 0 -15 l -15 15"
}
