// Everyone's life, as a small network. Things flow from stop to stop along its parts.
import json { Json }

// The town counts as a life. Its pigeon sits at the counter, and eats on its behalf.
pub table Life | title: Str | diner: Str {
  town         | "The town" | "the pigeon"
  odile        | "Odile"    | "Odile"
  bram         | "Bram"     | "Bram"
  tomas        | "Tomas"    | "Tomas"
  asha         | "Asha"     | "Asha"
  augustus     | "Augustus" | "Augustus"
  nell         | "Nell"     | "Nell"
}

pub type Flavor = money | news | chores | affection

pub table Shape | with_article: Str {
  blockage      | "a blockage"
  leak          | "a leak"
  circle        | "an endless circle"
}

// The size of a part or a trouble, since `Size` is Stet's own type. `amount` is what a part carries
// on a day without trouble. The numbers divide so well that no share and no leak is ever rounded,
// which flow.tests checks for every spread of troubles.
pub table SizeClass | amount: Int {
  small             | 240
  medium            | 480
  large             | 720
}

// A flow ends at a stop that's wanted or dreaded. It starts at, or passes through, the others.
pub type Role = on_the_way | wanted | dreaded

// Each stop is listed after all those that feed it.
pub table Stop   | life: Life | label: Str          | role: Role = :on_the_way {
  post_office    | :town      | "Post office"
  water_tower    | :town      | "Water tower"
  bank           | :town      | "Bank"
  houses         | :town      | "Hill houses"
  town_hall      | :town      | "Town hall"
  park           | :town      | "Park"
  market         | :town      | "Market"            | :wanted
  chapel         | :town      | "Chapel"            | :wanted
  school         | :town      | "School"            | :wanted

  critic         | :odile     | "The critic"
  mornings       | :odile     | "Early mornings"
  sister         | :odile     | "Her sister"
  desk           | :odile     | "The desk"
  lying_awake    | :odile     | "Lying awake"       | :dreaded
  novel          | :odile     | "The novel"         | :wanted
  rent           | :odile     | "The rent"          | :wanted

  mrs_pry        | :bram      | "Mrs. Pry"
  ovens          | :bram      | "The ovens"
  bus_queue      | :bram      | "The bus queue"
  shop           | :bram      | "The shop"
  funny_looks    | :bram      | "Funny looks"       | :dreaded
  till           | :bram      | "The till"          | :wanted
  bedtime        | :bram      | "Bedtime stories"   | :wanted

  heart          | :tomas     | "A full heart"
  library        | :tomas     | "The library"
  evenings       | :tomas     | "Long evenings"
  drawer         | :tomas     | "The locked drawer" | :dreaded
  sam            | :tomas     | "Sam next door"     | :wanted
  savings        | :tomas     | "His savings"       | :wanted

  street         | :asha      | "The whole street"
  clinic         | :asha      | "The clinic"
  diary          | :asha      | "Her diary"
  nerves         | :asha      | "Frayed nerves"     | :dreaded
  patients       | :asha      | "Her patients"      | :wanted
  luis           | :asha      | "Luis"              | :wanted

  ticker         | :augustus  | "The ticker"
  estate         | :augustus  | "The estate"
  counting_house | :augustus  | "Counting house"
  vault          | :augustus  | "The cold vault"    | :dreaded
  niece          | :augustus  | "His niece"         | :wanted
  roses          | :augustus  | "Prize roses"       | :wanted

  sea            | :nell      | "The sea"
  coastguard     | :nell      | "The coastguard"
  boat           | :nell      | "The Marigold"
  lender         | :nell      | "The moneylender"   | :dreaded
  hull           | :nell      | "A sound hull"      | :wanted
  maggie         | :nell      | "Maggie ashore"     | :wanted
}

// `shapes` are the troubles that a part can take. A leak runs off to `drips_to`, or else is lost.
pub table Part | label: Str | from: Stop | to: Stop | flavor: Flavor | size: SizeClass
    | shapes: [Shape] = [] | drips_to: Stop? = none {
  post_round    | "the post round"     | :post_office    | :houses         | :news      | :small  | [:blockage]
  bridge_street | "Bridge Street"      | :houses         | :market         | :chores    | :large  | [:blockage]
  back_lane     | "Back Lane"          | :houses         | :park           | :chores    | :small
  water_main    | "the water main"     | :water_tower    | :park           | :chores    | :medium | [:leak]
  lovers_walk   | "Lovers’ Walk"       | :park           | :chapel         | :affection | :large  | [:circle]
  taxes         | "the taxes"          | :bank           | :town_hall      | :money     | :small  | [:leak]
  roof_vote     | "the roof vote"      | :town_hall      | :school         | :news      | :medium | [:circle]

  reviews       | "the reviews"        | :critic         | :lying_awake    | :news      | :medium | [:blockage, :circle]
  notes         | "useful notes"       | :critic         | :desk           | :news      | :small
  early_start   | "the early start"    | :mornings       | :desk           | :chores    | :medium | [:leak]
  pep_talks     | "the pep talks"      | :sister         | :desk           | :affection | :small  | [:leak]
  chapter       | "chapter twelve"     | :desk           | :novel          | :chores    | :large  | [:blockage, :circle]
  verses        | "the card verses"    | :desk           | :rent           | :money     | :small  | [:leak]

  rumor         | "the rumor"          | :mrs_pry        | :bus_queue      | :news      | :large  | [:blockage, :circle]
  whispers      | "the whispers"       | :bus_queue      | :funny_looks    | :news      | :large  | [:leak]          | :shop
  bun_order     | "her bun order"      | :mrs_pry        | :shop           | :money     | :small
  bake          | "the dawn bake"      | :ovens          | :shop           | :chores    | :medium | [:leak]
  takings       | "the takings"        | :shop           | :till           | :money     | :medium | [:circle]
  walk_home     | "the walk home"      | :shop           | :bedtime        | :affection | :small  | [:blockage]

  daydreams     | "the daydreams"      | :heart          | :evenings       | :affection | :medium | [:circle]
  shelving      | "the late shelving"  | :library        | :evenings       | :chores    | :small  | [:blockage]
  wages         | "the wages"          | :library        | :savings        | :money     | :small  | [:leak]
  letters       | "the unsent letters" | :evenings       | :drawer         | :affection | :medium | [:leak]          | :sam
  small_talk    | "the small talk"     | :evenings       | :sam            | :news      | :small  | [:blockage, :circle]

  favors        | "the little favors"  | :street         | :nerves         | :chores    | :large  | [:circle]
  call_fees     | "the call-out fees"  | :street         | :diary          | :money     | :small  | [:leak]
  rounds        | "the morning rounds" | :clinic         | :diary          | :chores    | :medium | [:blockage]
  results       | "the test results"   | :diary          | :patients       | :news      | :medium | [:leak, :circle] | :nerves
  tango         | "tango night"        | :diary          | :luis           | :affection | :small  | [:blockage, :circle]

  tips          | "the stock tips"     | :ticker         | :counting_house | :news      | :small  | [:circle]
  rents         | "the rents"          | :estate         | :counting_house | :money     | :large  | [:blockage]
  watering      | "the watering"       | :estate         | :roses          | :chores    | :medium | [:leak, :circle]
  hoard         | "the hoard"          | :counting_house | :vault          | :money     | :large  | [:leak]          | :niece
  card          | "the birthday card"  | :counting_house | :niece          | :affection | :small  | [:blockage]

  haul          | "the haul"           | :sea            | :boat           | :chores    | :large  | [:blockage, :leak]
  forecast      | "the forecast"       | :coastguard     | :boat           | :news      | :small  | [:blockage]
  interest      | "the interest"       | :boat           | :lender         | :money     | :medium | [:blockage]
  repairs       | "the repairs"        | :boat           | :hull           | :chores    | :small  | [:leak]
  postcards     | "the postcards"      | :boat           | :maggie         | :affection | :small  | [:leak]
}

pub Part is Json
pub Flavor is Json

// A part never leads out of its life or back upstream, and nor does what leaks from it.
pub proof fn leads_downstream(part: Part) {
  claim leads_on(part.from, part.to)
  claim if part.drips_to is some(stop) { leads_on(part.from, stop) }
}

spec fn leads_on(from: Stop, to: Stop) -> Bool {
  from.life == to.life and from.role == :on_the_way and Int(from) < Int(to)
}

pub fn Part.life(self) -> Life { @from.life }

pub fn Part.takes(self, shape: Shape) -> Bool {
  claim result == (any listed in @shapes { listed == shape })

  @shapes.has(shape)
}

// Whether these are in the order of Part's table, with none twice.
pub spec fn are_in_order(parts: [Part]) -> Bool {
  every later in 0..parts.size {
    every earlier in 0..later { Int(parts[earlier]) < Int(parts[later]) }
  }
}

pub proof fn parts_are_listed() {
  claim are_in_order(Part.all)
  claim every part: Part { Part.all[Int(part)] == part }
}

pub proof fn filter_keeps_order(parts: [Part], is_kept: fn(Part) -> Bool) {
  require are_in_order(parts)
  claim are_in_order(parts.filter(is_kept))
}

pub fn Life.parts(self) -> List<Part> {
  claim every part: Part { result.has(part) == (part.life() == self) }
  claim are_in_order(result)

  proof parts_are_listed()
  proof filter_keeps_order(Part.all, part => part.life() == self)
  Part.all.filter(part => part.life() == self)
}

pub fn Life.stops(self) -> List<Stop> {
  claim every stop: Stop { result.has(stop) == (stop.life == self) }
  claim every later in 0..result.size {
    every earlier in 0..later { Int(result[earlier]) < Int(result[later]) }
  }

  Stop.all.filter(stop => stop.life == self)
}

pub spec fn Life.ends_at(self, stop: Stop) -> Bool {
  stop.life == self and stop.role is :wanted | :dreaded
}

pub fn Life.ends(self) -> List<Stop> {
  claim every stop: Stop { result.has(stop) == @ends_at(stop) }

  @stops().filter(stop => stop.role != :on_the_way)
}

pub fn customers() -> List<Life> { Life.all.filter(life => life != :town) }

test "every life has money, news, chores and affection in it" {
  for life in Life.all {
    expect Flavor.all.all(flavor => life.parts().any(part => part.flavor == flavor))
  }
}

test "every stop is on a part, and only an end has no way out" {
  for stop in Stop.all {
    expect Part.all.any(part => part.from == stop) == (stop.role == :on_the_way)
    expect Part.all.any(part => part.from == stop or part.to == stop)
  }
}
