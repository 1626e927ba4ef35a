// Who the diners are, and what they say across the counter.
import ../rules/cafe { Cafe }
import ../rules/flow
import ../rules/lives { Life, Stop }
import ../rules/mood

pub data Profile { name: Literal, job: Literal, wish: Literal, thanks: Literal }

// The wish is the opening remark. It describes a customer with no trouble, or a town at a
// standstill.
pub fn remark(cafe: Cafe, life: Life) -> Literal {
  if cafe.mood(life) == :delighted { return profile(life).thanks }
  ends = mood.compare(life, flow.usual(life), cafe.flow(life))
  if life == :town and ends.all(end => end.after == 0) { return profile(life).wish }
  if ends.first_where(end => end.is_unwelcome()) is some(end) { return grumble(end.stop) }
  profile(life).wish
}

pub table profile(life: Life) -> Profile {
  :town     => Profile {
    name: "Nether Crumpet",
    job: "The town, represented by its pigeon",
    wish: "Coo. (Nothing here gets where it’s going. Kindly take it all away.)",
    thanks: "Coo. (Everything runs on time. It’s eerie, but we like it.)",
  }
  :odile    => Profile {
    name: "Odile Marsh",
    job: "Novelist",
    wish: "I could sleep, if only the reviews would stop finding me.",
    thanks: "Nine hours! I dreamed that I was out of print, and I didn’t mind.",
  }
  :bram     => Profile {
    name: "Bram Okker",
    job: "Baker",
    wish: "They’re saying that I buy my croissants frozen. Frozen!",
    thanks: "People look me in the eye again. Then they look at the buns.",
  }
  :tomas    => Profile {
    name: "Tomas Quill",
    job: "Librarian",
    wish: "I’ve written Sam forty letters. They’re all perfectly safe in a drawer.",
    thanks: "We’re going for a walk on Sunday. I’ve prepared some remarks.",
  }
  :asha     => Profile {
    name: "Dr. Asha Rao",
    job: "Doctor",
    wish: "Everybody has one little favor to ask, and it always ends up with me.",
    thanks: "I sat down yesterday. In a chair! For no reason!",
  }
  :augustus => Profile {
    name: "Augustus Pell",
    job: "Landlord",
    wish: "Not one penny has ever got away from me. I can’t think why nobody calls.",
    thanks: "I am being ruined, and there’s to be cake on Saturday.",
  }
  :nell     => Profile {
    name: "Captain Nell",
    job: "Skipper of the Marigold",
    wish: "Half of every herring goes to the moneylender. The good half.",
    thanks: "A whole herring, all to myself. I hardly know which end to start.",
  }
}

// Each has to be true whichever trouble is to blame, and however the life's other ends are doing.
table grumble(end: Stop) -> Literal {
  :market      => "Coo. (The market is so quiet that I have to bring my own crumbs.)"
  :chapel      => "Coo. (Weddings are down at the chapel. I was counting on that rice.)"
  :school      => "Coo. (The school is short of roof. It rained all through fractions.)"

  :lying_awake => "I lie awake so much that the sheep have started counting me."
  :novel       => "The novel is so far behind that my heroine has taken another job."
  :rent        => "I’m short on the rent, and the landlord won’t be paid in adjectives."

  :funny_looks => "I get so many funny looks that I’ve taken to serving in a colander."
  :till        => "The till is so light that I hold it down when the door opens."
  :bedtime     => "I keep missing bedtime stories. The children think I’m the lodger."

  :drawer      => "The drawer is fuller than ever. I have to sit on it to turn the key."
  :sam         => "Sam hears so little from me that I’ve marked myself overdue."
  :savings     => "My savings have been abridged. There used to be a second page."

  :nerves      => "My nerves are so frayed that I told the kettle to take deep breaths."
  :patients    => "My patients wait so long that some have got better out of spite."
  :luis        => "Luis sees so little of me that he’s asked for a second opinion."

  :vault       => "The vault is fuller and colder than ever. I have to gloat in mittens."
  :niece       => "My niece hears so little from me that she has sent a wreath."
  :roses       => "My roses are so poorly that the greenfly are withholding their rent."

  :lender      => "The moneylender does so well out of me that he’s bought a boat."
  :hull        => "The hull is so short of mending that the herring let themselves in."
  :maggie      => "Maggie gets so little word from me that she waves at other boats."

  _            => panic("only the ends of a life have gauges")
}
