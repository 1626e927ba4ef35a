// The episodes of Asha’s life.
import ../script { Script }

pub const scripts: List<Script> = [
  Script {
    part: :favors,
    shape: :circle,
    title: "Pass It On",
    twist: "Number 2 asks Number 4, who asks Number 6, and so on round to Number 2.",
    aftermath: "The whole street is feeding each other’s cats. Not one favor gets as far as Asha.",
    figures: [(:nerves, 0)],
    quote: "Is this what a Sunday is?",
  },
  Script {
    part: :call_fees,
    shape: :leak,
    title: "Paid in Carrots",
    twist: "Her fees drain away on the walk back, and only the vegetables are left.",
    aftermath: "She has to sell the bicycle, and is late for her patients and for Luis.",
    figures: [(:patients, 83), (:luis, 83)],
    quote: "The bank won’t take them. I asked.",
  },
  Script {
    part: :rounds,
    shape: :blockage,
    title: "The Doctor Is In",
    twist: "The clinic’s door is stopped up, with Asha on the inside.",
    aftermath: "She sees whoever can reach the window. Luis waits below, with a rose going limp in his teeth.",
    figures: [(:patients, 33), (:luis, 33)],
    quote: "Say “ah”. Louder, I’m upstairs.",
  },
  Script {
    part: :results,
    shape: :leak,
    title: "Common Knowledge",
    twist: "The test results seep under the door and down the street.",
    aftermath: "The butcher knows about the vicar’s knee before the vicar does, and everyone complains to Asha.",
    figures: [(:nerves, 133), (:patients, 50)],
    quote: "No, I can’t discuss the other knee.",
  },
  Script {
    part: :results,
    shape: :circle,
    title: "A Second Opinion",
    twist: "Each result recommends another test, which recommends the first.",
    aftermath: "Her patients are the most thoroughly examined in the country, and have no idea how they are.",
    figures: [(:patients, 0)],
    quote: "We’ll know more after the next one.",
  },
  Script {
    part: :tango,
    shape: :blockage,
    title: "Sitting This One Out",
    twist: "Something is standing on Thursday night, and won’t get off it.",
    aftermath: "Asha fills the gap with appointments. Her patients bloom, and Luis dances with a mop.",
    figures: [(:patients, 150), (:luis, 0)],
    quote: "He says that the mop lets him lead.",
  },
  Script {
    part: :tango,
    shape: :circle,
    title: "One More Turn",
    twist: "She goes into a spin on the second bar, and doesn’t come out.",
    aftermath: "Luis holds out his hand every time that she comes by. At midnight, he gets his coat.",
    figures: [(:luis, 0)],
    quote: "Luis? Luis? Luis? Luis?",
  },
]
