// The episodes of Odile’s life.
import ../script { Script }

pub const scripts: List<Script> = [
  Script {
    part: :reviews,
    shape: :blockage,
    title: "No Further Comment",
    twist: "The critic’s latest savaging is held up on the way to her door, and so is the next.",
    aftermath: "With nobody to wound, he takes to sending helpful notes. Odile sleeps, and writes like a river.",
    figures: [(:lying_awake, 0), (:novel, 150), (:rent, 150)],
    quote: "He says that my commas have promise!",
  },
  Script {
    part: :reviews,
    shape: :circle,
    title: "The Critic Reviewed",
    twist: "Each review is delivered straight back to the critic, who finds it derivative and reviews it.",
    aftermath: "He’s locked in a bitter feud with himself. Odile hears nothing of it, and sleeps until eight.",
    figures: [(:lying_awake, 0)],
    quote: "Such a quiet week for literature.",
  },
  Script {
    part: :early_start,
    shape: :leak,
    title: "Suddenly Noon",
    twist: "She gets up at five, but the hours dribble away between the kettle and the stairs.",
    aftermath: "It’s noon when she reaches the desk. The novel and the rent both go short.",
    figures: [(:novel, 75), (:rent, 75)],
    quote: "I only sat down to put on a sock.",
  },
  Script {
    part: :pep_talks,
    shape: :leak,
    title: "A Bad Line",
    twist: "Half of her sister’s encouragement drips out of the telephone wire.",
    aftermath: "“You’re not a bad writer” arrives without its “not”. The desk sees less of Odile after that.",
    figures: [(:novel, 88), (:rent, 88)],
    quote: "My own sister!",
  },
  Script {
    part: :chapter,
    shape: :blockage,
    title: "Writer’s Block",
    twist: "The heroine’s carriage stops in the middle of a sentence, and nothing will shift it.",
    aftermath: "The novel is at a standstill. Odile pours her soul into greeting cards, and pays the rent until June.",
    figures: [(:novel, 0), (:rent, 400)],
    quote: "I’m rich, and everything rhymes with “birthday”.",
  },
  Script {
    part: :chapter,
    shape: :circle,
    title: "It Was a Dark",
    twist: "The last line of chapter twelve leads beautifully into the first line of chapter twelve.",
    aftermath: "She writes it sixty times. It’s the finest chapter that nobody will ever get past.",
    figures: [(:novel, 0)],
    quote: "It just needs one more look.",
  },
  Script {
    part: :verses,
    shape: :leak,
    title: "Poetic License",
    twist: "The fees for her greeting-card verses start slipping out between the lines.",
    aftermath: "She’s paid for “Roses are red”, but not for the violets. The landlord has noticed.",
    figures: [(:rent, 50)],
    quote: "Would he take a sonnet?",
  },
]
