// The episodes of Bram’s life.
import ../script { Script }

pub const scripts: List<Script> = [
  Script {
    part: :rumor,
    shape: :blockage,
    title: "You’ll Never Guess",
    twist: "Mrs. Pry leans over the fence and says, “Have you heard about Bram’s…” and there it sticks.",
    aftermath: "The rumor is halted at last. With her mouth free, she eats buns, and Bram sells out and gets home early.",
    figures: [(:funny_looks, 0), (:till, 200), (:bedtime, 200)],
    quote: "Four dozen, Mrs. Pry? Certainly.",
  },
  Script {
    part: :rumor,
    shape: :circle,
    title: "Strictly Between Us",
    twist: "Mrs. Pry tells the rumor to a friend, who tells it to Mrs. Pry, who can’t wait to tell her friend.",
    aftermath: "It never reaches the bus queue. The two of them are shocked afresh every day.",
    figures: [(:funny_looks, 0)],
    quote: "Nobody has looked at me oddly since Tuesday!",
  },
  Script {
    part: :whispers,
    shape: :leak,
    title: "Word Gets Out",
    twist: "The whispers seep into the next town, and lose a word or two on the way.",
    aftermath: "Over there, they hear that Bram’s croissants are “chosen”. They come by the busload, and he shuts early.",
    figures: [(:funny_looks, 50), (:till, 150), (:bedtime, 150)],
    quote: "Chosen! Well, I do choose them.",
  },
  Script {
    part: :bake,
    shape: :leak,
    title: "The Flour Trail",
    twist: "There’s a fine white line from the bakehouse to the horizon.",
    aftermath: "The loaves come out as rolls. Bram earns less, and stays late to sweep.",
    figures: [(:till, 67), (:bedtime, 67)],
    quote: "That was meant to be a wedding cake.",
  },
  Script {
    part: :takings,
    shape: :circle,
    title: "The Same Five Dollars",
    twist: "Every customer pays with the same bill, and gets it back as change.",
    aftermath: "Trade has never been brisker, and the till has never been emptier.",
    figures: [(:till, 0)],
    quote: "I know this bill. I’ve named it.",
  },
  Script {
    part: :walk_home,
    shape: :blockage,
    title: "Open All Hours",
    twist: "Each evening, something has parked itself across the shop door.",
    aftermath: "Since he can’t get home, he goes on selling. The till is full, and the bedtime story is stuck at page three.",
    figures: [(:till, 150), (:bedtime, 0)],
    quote: "I’ll never know if the bear finds his hat.",
  },
]
