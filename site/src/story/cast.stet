// Who the diners are, and what they say across the counter.
import ../rules/cafe { Cafe }
import ../rules/lives { Life }

pub data Profile { name: Literal, job: Literal, wish: Literal, thanks: Literal }

pub fn remark(cafe: Cafe, life: Life) -> Literal {
  if cafe.mood(life) == :delighted { profile(life).thanks } else { profile(life).wish }
}

pub table profile(life: Life) -> Profile {
  :town     => Profile {
    name: "Nether Crumpet",
    job: "The town, represented by its pigeon",
    wish: "Coo. (Nothing here gets where it’s going. Kindly take it all away.)",
    thanks: "Coo. (Everything runs on time. It’s eerie, but we like it.)",
  }
  :odile    => Profile {
    name: "Odile Marsh",
    job: "Novelist",
    wish: "I could sleep, if only the reviews would stop finding me.",
    thanks: "Nine hours! I dreamed that I was out of print, and I didn’t mind.",
  }
  :bram     => Profile {
    name: "Bram Okker",
    job: "Baker",
    wish: "They’re saying that I buy my croissants frozen. Frozen!",
    thanks: "People look me in the eye again. Then they look at the buns.",
  }
  :tomas    => Profile {
    name: "Tomas Quill",
    job: "Librarian",
    wish: "I’ve written Sam forty letters. They’re all perfectly safe in a drawer.",
    thanks: "We’re going for a walk on Sunday. I’ve prepared some remarks.",
  }
  :asha     => Profile {
    name: "Dr. Asha Rao",
    job: "Doctor",
    wish: "Everybody has one little favor to ask, and it always ends up with me.",
    thanks: "I sat down yesterday. In a chair! For no reason!",
  }
  :augustus => Profile {
    name: "Augustus Pell",
    job: "Landlord",
    wish: "Not one penny has ever got away from me. I can’t think why nobody calls.",
    thanks: "I am being ruined, and there’s to be cake on Saturday.",
  }
  :nell     => Profile {
    name: "Captain Nell",
    job: "Skipper of the Marigold",
    wish: "Half of every herring goes to the moneylender. The good half.",
    thanks: "A whole herring, all to myself. I hardly know which end to start.",
  }
}
