// The small signs that the page's pictures share. Each is drawn round the origin.
import icons { Drawing, Icon }
import ../rules/lives { Flavor, Shape, Stop }
import ./town { Building }

// One unit of whatever is flowing. Each has its own outline, so color is never the only clue.
pub view Token(flavor: Flavor) {
  <g class="ink fine {flavor.name}">
    match flavor {
      :money => {
        <circle r="8" class="tinted"/>
        <path d="M 2.5 -3 c -6 -3 -7 3 -2.5 3 s 3.5 6 -2.5 3 M 0 -5.5 v 11"/>
      }
      :news => {
        <rect x="-9" y="-6.5" width="18" height="13" rx="1.5" class="tinted"/>
        <path d="M -9 -6 l 9 7 l 9 -7"/>
      }
      :chores => {
        <path d="M -6 -3 c 0 -9 12 -9 12 0"/>
        <path d="M -7.5 -3 h 15 l -2 11 h -11 z" class="tinted"/>
      }
      :affection => <path d="M 0 8 C -16 -3 -5 -13 0 -4 C 5 -13 16 -3 0 8 z" class="tinted"/>
    }
  </g>
}

pub view ShapeSign(shape: Shape) {
  <g class="sign">
    match shape {
      :blockage => <path d="M -5 -5 l 10 10 m 0 -10 l -10 10"/>
      :leak => <path d="M 0 -7 C 9 3 4 7 0 7 S -9 3 0 -7 z"/>
      :circle => <path d="M 5.5 2.5 A 6 6 0 1 1 5 -3.5 M 6 -7 v 4.5 h -4.5"/>
    }
  </g>
}

// A mark that's the size of a letter, to go in a line of text.
pub view Inline(children: view()) {
  <svg class="inline-mark" viewBox="-11 -11 22 22" aria-hidden="true">children()</svg>
}

// An icon on a disc, 60 units wide. Its color is printed a little off, as on an old menu.
pub view Medallion(drawing: Drawing) {
  <circle r="30" class="ink white"/>
  <circle r="17" cx="5" cy="5" class="blot"/>
  <Icon name={drawing} class="medallion-icon" x="-19" y="-19" width="38" height="38"/>
}

pub view StopPicture(stop: Stop) {
  <g class={stop.role.name}>
    if icon_of(stop) is some(drawing) {
      <Medallion drawing={drawing}/>
    } else {
      <Building stop={stop}/>
    }
  </g>
}

// The town's stops have none, since they're drawn as buildings.
table icon_of(stop: Stop) -> Drawing? {
  :critic         => icons.newspaper
  :mornings       => icons.alarm_clock
  :sister         => icons.phone_call
  :desk           => icons.lamp_desk
  :lying_awake    => icons.bed
  :novel          => icons.book_open_text
  :rent           => icons.key_round

  :mrs_pry        => icons.binoculars
  :ovens          => icons.flame
  :bus_queue      => icons.bus_front
  :shop           => icons.croissant
  :funny_looks    => icons.eye
  :till           => icons.receipt_text
  :bedtime        => icons.moon_star

  :heart          => icons.heart
  :library        => icons.library_big
  :evenings       => icons.armchair
  :drawer         => icons.lock_keyhole
  :sam            => icons.door_open
  :savings        => icons.piggy_bank

  :street         => icons.users
  :clinic         => icons.stethoscope
  :diary          => icons.calendar_days
  :nerves         => icons.zap
  :patients       => icons.heart_pulse
  :luis           => icons.music

  :ticker         => icons.trending_up
  :estate         => icons.castle
  :counting_house => icons.calculator
  :vault          => icons.vault
  :niece          => icons.cake
  :roses          => icons.flower_2

  :sea            => icons.fish
  :coastguard     => icons.radio_tower
  :boat           => icons.sailboat
  :lender         => icons.hand_coins
  :hull           => icons.hammer
  :maggie         => icons.house_heart

  _               => none
}
