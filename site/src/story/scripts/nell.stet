// The episodes of Nell’s life.
import ../script { Script }

pub const scripts: List<Script> = [
  Script {
    part: :haul,
    shape: :blockage,
    title: "Herring, Queuing",
    twist: "The herring are backed up for three miles, and none can get into the net.",
    aftermath: "There’s little for the moneylender, which is nice, and little for the hull or for Maggie, which isn’t.",
    figures: [(:lender, 25), (:hull, 25), (:maggie, 25)],
    quote: "I can see them. They’re waving.",
  },
  Script {
    part: :haul,
    shape: :leak,
    title: "The Ones That Got Away",
    twist: "The net turns out to be mostly holes, even for a net.",
    aftermath: "Half of the catch goes home. Everyone gets a smaller share, even the moneylender.",
    figures: [(:lender, 63), (:hull, 63), (:maggie, 63)],
    quote: "It was this big. All of them were.",
  },
  Script {
    part: :forecast,
    shape: :blockage,
    title: "Outlook Unknown",
    twist: "The radio gets as far as “Warning of severe…”, and stops.",
    aftermath: "Nell hugs the shore, and catches less. The moneylender goes short, but so do the hull and Maggie.",
    figures: [(:lender, 75), (:hull, 75), (:maggie, 75)],
    quote: "Severe what? Severe sunshine?",
  },
  Script {
    part: :interest,
    shape: :blockage,
    title: "Payment Stopped",
    twist: "The moneylender’s little launch can’t get out of the harbor to collect.",
    aftermath: "The money stays aboard. The Marigold gets new planks, and Maggie gets a postcard on every tide.",
    figures: [(:lender, 0), (:hull, 200), (:maggie, 200)],
    quote: "I’d love to pay. Isn’t it a shame?",
  },
  Script {
    part: :repairs,
    shape: :leak,
    title: "A Leak in the Repairs",
    twist: "For every two holes that she mends, one of the mends runs out.",
    aftermath: "The Marigold now has a tide of her own, in the cabin.",
    figures: [(:hull, 50)],
    quote: "There’s a crab in my bunk.",
  },
  Script {
    part: :postcards,
    shape: :leak,
    title: "Wish You Were",
    twist: "The fond parts of her postcards wash off in the spray.",
    aftermath: "Maggie gets “Dear Maggie”, the wind speed, and “Nell”.",
    figures: [(:maggie, 50)],
    quote: "There was a whole bit about her eyes.",
  },
]
