// What became of a life's ends, for an episode whose written ending would be untrue.
import ../rules/lives { Stop }
import ../rules/mood { Change }

pub type Trend = more | less | nothing

// What an end gets, compared with just before the slice. The third picture is marked by this too.
pub fn trend_of(change: Change) -> Trend {
  require change.after != change.before

  if change.after == 0 { :nothing } else if change.after > change.before { :more } else { :less }
}

pub fn tell(change: Change) -> Literal {
  Outcomes { more, less, nothing } = outcomes_at(change.stop)
  match trend_of(change) {
    :more => more
    :less => less
    :nothing => nothing
  }
}

data Outcomes { more: Literal, less: Literal, nothing: Literal }

// Each has to be true whichever trouble is to blame, and however the life's other ends are doing.
// More can still be short of the usual, and less can still be plenty. Three share one panel.
table outcomes_at(end: Stop) -> Outcomes {
  :market      => Outcomes {
    more: "The market gets more trade than it did, and crumbs to match.",
    less: "The market gets less trade than it did, and drops fewer crumbs.",
    nothing: "Nothing reaches the market now, not even a crumb.",
  }
  :chapel      => Outcomes {
    more: "The chapel gets more couples than it did, and orders rice.",
    less: "The chapel gets fewer couples than it did, and the organist knits.",
    nothing: "Nothing reaches the chapel now, and the bells have a rest.",
  }
  :school      => Outcomes {
    more: "The school gets more for its roof than it did, and retires a bucket.",
    less: "The school gets less for its roof than it did, and buys a bucket.",
    nothing: "The school gets nothing for its roof, and teaches under umbrellas.",
  }

  :lying_awake => Outcomes {
    more: "Odile lies awake more than she did, and gets to know the ceiling.",
    less: "Odile lies awake less than she did, and lays off a few sheep.",
    nothing: "Nothing keeps Odile awake now, and the sheep are let go.",
  }
  :novel       => Outcomes {
    more: "The novel gets more pages than it did, some with a plot.",
    less: "The novel gets less ink than it did, and the heroine yawns.",
    nothing: "The novel gets nothing at all, not so much as a comma.",
  }
  :rent        => Outcomes {
    more: "There’s more for the rent than there was, and the landlord nods.",
    less: "There’s less for the rent than there was, and Odile counts it twice.",
    nothing: "There’s nothing for the rent, and Odile takes the back stairs.",
  }

  :funny_looks => Outcomes {
    more: "Bram gets more funny looks than he did, one from a bun.",
    less: "Bram gets fewer funny looks than he did, and stands taller.",
    nothing: "Nothing is left of the funny looks, even when Bram wears the hat.",
  }
  :till        => Outcomes {
    more: "The till takes more than it did, and rings with feeling.",
    less: "The till takes less than it did, and rings a little flat.",
    nothing: "The till takes nothing at all, and a moth moves in.",
  }
  :bedtime     => Outcomes {
    more: "Bedtime stories get more time than they did, so the bear dawdles.",
    less: "Bedtime stories get less time than they did, so the bear hurries.",
    nothing: "Nothing is read at bedtime, and the bear is left up a tree.",
  }

  :drawer      => Outcomes {
    more: "The drawer gets more letters than it did, and creaks.",
    less: "The drawer gets fewer letters than it did, and breathes out.",
    nothing: "Nothing goes into the drawer now, not even a postscript.",
  }
  :sam         => Outcomes {
    more: "Sam hears more from Tomas than before, some of it in sentences.",
    less: "Sam hears less from Tomas than before, and suspects a sore throat.",
    nothing: "Sam hears nothing from Tomas, not even about the weather.",
  }
  :savings     => Outcomes {
    more: "The savings get more than they did, and Tomas looks at coats.",
    less: "The savings get less than they did, and Tomas darns a cuff.",
    nothing: "The savings get nothing at all, and are shelved under Fiction.",
  }

  :nerves      => Outcomes {
    more: "Asha’s nerves are worse, with more to fray them than before.",
    less: "Asha’s nerves have less to fray them than before, and she hums.",
    nothing: "Nothing frays Asha’s nerves now, and she finishes a cup of tea.",
  }
  :patients    => Outcomes {
    more: "Her patients get more care than they did, and a lollipop.",
    less: "Her patients get less care than they did, and compare rashes.",
    nothing: "Her patients get nothing at all, and examine each other.",
  }
  :luis        => Outcomes {
    more: "Luis sees more of her than he did, and polishes his shoes.",
    less: "Luis sees less of her than he did, and practices the dips alone.",
    nothing: "Luis gets nothing at all, and asks the mop to dance.",
  }

  :vault       => Outcomes {
    more: "The vault gets more than it did, and is a degree colder.",
    less: "The vault gets less than it did, and thaws at one corner.",
    nothing: "The vault gets nothing at all, and Augustus sits up with it.",
  }
  :niece       => Outcomes {
    more: "His niece gets more than she did, and asks if he’s feeling well.",
    less: "His niece gets less than she did, and sends a shorter thank-you.",
    nothing: "His niece gets nothing at all, and checks the obituaries.",
  }
  :roses       => Outcomes {
    more: "The roses get more water than they did, and put on airs.",
    less: "The roses get less water than they did, and take it personally.",
    nothing: "The roses get nothing at all, and begin to rustle.",
  }

  :lender      => Outcomes {
    more: "The moneylender gets more than he did, and nearly smiles.",
    less: "The moneylender gets less than he did, and bites every coin.",
    nothing: "The moneylender gets nothing, not so much as a fin.",
  }
  :hull        => Outcomes {
    more: "The hull gets more mending than it did, and the crab gives notice.",
    less: "The hull gets less mending than it did, and Nell eyes the pump.",
    nothing: "Nothing is done for the hull, and Nell bails with the teapot.",
  }
  :maggie      => Outcomes {
    more: "Maggie gets more postcards than she did, and clears a shelf.",
    less: "Maggie hears less than she did, and rereads the old postcards.",
    nothing: "Maggie hears nothing at all, not even the wind speed.",
  }

  _            => panic("only the ends of a life have gauges")
}
