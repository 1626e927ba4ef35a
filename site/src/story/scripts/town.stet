// The episodes of the town, when the pigeon takes a trouble back there.
import ../script { Script }

pub const scripts: List<Script> = [
  Script {
    part: :post_round,
    shape: :blockage,
    title: "No Post Today",
    twist: "The postman gets as far as the corner, and no farther.",
    aftermath: "With no catalogs and no invitations, fewer people go shopping, and fewer go courting.",
    figures: [(:market, 75), (:chapel, 92)],
    quote: "Coo. (In my grandfather’s day, we did this properly.)",
  },
  Script {
    part: :bridge_street,
    shape: :blockage,
    title: "The Long Way Round",
    twist: "Bridge Street stands still from end to end.",
    aftermath: "Nobody reaches the market. They all cut through the park instead, and several get engaged.",
    figures: [(:market, 0), (:chapel, 200)],
    quote: "Coo. (No market means no crumbs.)",
  },
  Script {
    part: :water_main,
    shape: :leak,
    title: "A Dry Spell",
    twist: "Half of the town’s water goes off to see the world.",
    aftermath: "The park turns brown, and it’s hard to propose beside a dead begonia.",
    figures: [(:chapel, 67)],
    quote: "Coo. (That fountain was my bath.)",
  },
  Script {
    part: :lovers_walk,
    shape: :circle,
    title: "A Long Engagement",
    twist: "Lovers’ Walk bends a little to the left, and keeps on bending.",
    aftermath: "Couples set out for the chapel at nine, and pass the same bench until dark.",
    figures: [(:chapel, 0)],
    quote: "Coo. (No weddings. No rice.)",
  },
  Script {
    part: :taxes,
    shape: :leak,
    title: "Small Change",
    twist: "The taxes jingle all the way to the town hall, more and more quietly.",
    aftermath: "The council can afford most of a school roof. Geography will be taught in the wet part.",
    figures: [(:school, 75)],
    quote: "Coo. (I sleep in the wet part.)",
  },
  Script {
    part: :roof_vote,
    shape: :circle,
    title: "Any Other Business",
    twist: "The vote on the school roof is referred to a committee, which refers it to itself.",
    aftermath: "The minutes run to nine volumes. The school uses them to catch the drips.",
    figures: [(:school, 0)],
    quote: "Coo. (Point of order.)",
  },
]
