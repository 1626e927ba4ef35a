// The episodes of Tomas’s life.
import ../script { Script }

pub const scripts: List<Script> = [
  Script {
    part: :daydreams,
    shape: :circle,
    title: "The Same Sunset",
    twist: "His daydream gets as far as Sam saying “Tomas, I…”, and then starts over.",
    aftermath: "He writes fewer hopeless letters, but he also walks right past the real Sam, smiling.",
    figures: [(:drawer, 33), (:sam, 33)],
    quote: "Sorry, did somebody say hello?",
  },
  Script {
    part: :shelving,
    shape: :blockage,
    title: "Overdue",
    twist: "The book cart jams between Poetry and Plumbing, with Tomas behind it.",
    aftermath: "He’s paid overtime, and has no evenings to pine in. He has none to see Sam in, either.",
    figures: [(:drawer, 67), (:sam, 67), (:savings, 200)],
    quote: "I’ve read a great deal about drains.",
  },
  Script {
    part: :wages,
    shape: :leak,
    title: "A Small Fine",
    twist: "His pay comes with a hole in it, neatly stamped.",
    aftermath: "He’d been saving for a good coat to be noticed in. He can now afford the sleeves.",
    figures: [(:savings, 50)],
    quote: "It’s the collar that I’ll miss.",
  },
  Script {
    part: :letters,
    shape: :leak,
    title: "Dear Sam",
    twist: "The letters begin to drip out of the drawer, through the wall and onto the breakfast table next door.",
    aftermath: "Sam reads twenty of them, corrects one comma, and knocks.",
    figures: [(:drawer, 50), (:sam, 200)],
    quote: "Oh no. Oh no. Oh, good!",
  },
  Script {
    part: :small_talk,
    shape: :blockage,
    title: "Lovely Weather",
    twist: "“Looks like rain” lodges in his throat, and everything else backs up behind it.",
    aftermath: "He can’t say a word to Sam. He goes home and writes it all down, and the drawer won’t shut.",
    figures: [(:drawer, 150), (:sam, 0)],
    quote: "…",
  },
  Script {
    part: :small_talk,
    shape: :circle,
    title: "Fine, and You?",
    twist: "“How are you?” “Fine, and you?” “Fine, and you?”",
    aftermath: "They’re at the gate for three hours, and Sam learns nothing at all.",
    figures: [(:sam, 0)],
    quote: "Fine. And you?",
  },
]
