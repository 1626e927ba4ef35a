// The episodes of Augustus’s life.
import ../script { Script }

pub const scripts: List<Script> = [
  Script {
    part: :tips,
    shape: :circle,
    title: "Buy, Sell, Buy",
    twist: "The ticker tells him to buy whatever he has just sold.",
    aftermath: "He spends the week trading one share with himself. The vault goes down, and he forgets his niece.",
    figures: [(:vault, 75), (:niece, 75)],
    quote: "Whoever this fellow is, he’s ruthless.",
  },
  Script {
    part: :rents,
    shape: :blockage,
    title: "Nothing to Count",
    twist: "The rents are held up at the bottom of the drive.",
    aftermath: "With nothing to count, he gardens, and the roses are magnificent. He can’t bear to buy a stamp for his niece.",
    figures: [(:vault, 25), (:niece, 25), (:roses, 250)],
    quote: "They don’t even pay interest. They just smell.",
  },
  Script {
    part: :watering,
    shape: :leak,
    title: "The Gravel Prize",
    twist: "The watering can is empty by the time that it reaches the beds.",
    aftermath: "The roses droop. The gravel path is highly commended.",
    figures: [(:roses, 50)],
    quote: "I paid for that water!",
  },
  Script {
    part: :watering,
    shape: :circle,
    title: "The Water Feature",
    twist: "The hose finds its own other end, and is perfectly happy.",
    aftermath: "Not a drop is wasted, or used. The roses are entered in the show as potpourri.",
    figures: [(:roses, 0)],
    quote: "It’s economical, I grant you.",
  },
  Script {
    part: :hoard,
    shape: :leak,
    title: "Trickle Down",
    twist: "Gold begins to dribble out of the vault, down the hill and under his niece’s door.",
    aftermath: "She takes it for a present, and comes to thank him. He can’t find the moment to explain.",
    figures: [(:vault, 50), (:niece, 250)],
    quote: "She hugged me. Is that taxable?",
  },
  Script {
    part: :card,
    shape: :blockage,
    title: "Many Happy Returns",
    twist: "The one kind thought that he has each year is stuck in the mailbox.",
    aftermath: "His niece hears nothing. He puts the price of the stamp in the vault, where it’s colder than ever.",
    figures: [(:vault, 133), (:niece, 0)],
    quote: "I had even signed it.",
  },
]
