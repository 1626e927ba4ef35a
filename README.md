# Trouble on Toast

Scrape a traffic jam off the town and serve it for breakfast. Your café can remove any trouble,
provided that somebody eats it, and then the same kind of trouble takes hold in the diner's life.
The jam might stop a novel, or finally halt a rumor.

    stet run --watch    # serves the page at http://127.0.0.1:8080
    stet release        # writes the site to site/dist

It's written in Stet, whose pages are experimental. It has only been tried in Chromium.

## An open question

Should "Why there?" mention a tie between parts that lack the slice's flavor? It does. Served
straight from the town, the purse tastes of money, and Nell's repairs and postcards are equally
close: both are small, and neither tastes of money. The ticket that asked for ties to be named also
expected none to be mentioned there (its case 7). The page follows the rule, and names the postcards.

## How to play

1. **Scrape** a trouble off a map, by pressing it. It goes onto toast, in a rack that holds three.
2. **Look** into a life, by choosing someone at the counter. Each life is a small network of money,
   news, chores and affection, which ends in things that they want and one that they dread.
3. **Serve** the slice, by pressing a plate or dragging it there. A comic strip shows what follows.

A perfect day leaves the town clear and all six customers delighted, and can be done in eight
slices. **Hint** says what someone needs, **Close up** prints the evening paper, and the
**Scrapbook** collects the 44 episodes. The day and the scrapbook are saved in the browser. Undo
lasts until the page is reloaded or another tab makes a move.

## What the brief left open

- There are six troubles, two of each shape. A *blockage* sends the flow another way, if there is
  one. A *leak* loses half, which sometimes turns up elsewhere. An *endless circle* keeps it all.
- Toast is a place too, but the café can't close while a slice is uneaten. The pigeon eats for the
  town, so a slice that nobody wants can go back there.
- The *closest match* is a free part that can take the shape. A part of the slice's own flavor comes
  first, then the nearest in size, and then the one that's listed first. If there's no such part,
  the slice is sent back. "Why there?" names every other free part that was just as close, as a tie.
- A slice tastes of whatever it was last scraped from, so a trouble may have to pass through one
  life to suit another.
- A customer is delighted if something is better than usual and nothing is worse. The town is
  delighted when it's as usual.
- A hint is about a life as it is now. Whoever is delighted needs nothing. If scraping alone would
  delight a customer, it names the fewest troubles to scrape off. Otherwise it names the fewest after
  which one slice would do, and every such slice. A troubled town just wants its troubles gone.
- A customer makes their opening remark while they have no trouble, and the pigeon while all three of
  its gauges are at 0%. Whoever is delighted gives thanks. At any other time, a diner grumbles about
  the first of their gauges that's worse than usual.
- On a phone that's held sideways (under 960 pixels wide and at most 520 high), a scrape leaves the
  scraped part in sight, with the slice and all seven plates.

## The rules, and how they're kept

**Proved**, in site/src/rules and site/src/story/report.stet:

- There are always six troubles, and each is in exactly one place: on one part, or on toast. No part
  holds two, and the rack never holds more than three.
- A trouble is only ever on a part that can take its shape. The shape itself is a constant.
- A slice is eaten whenever the diner has a free part for it, and it lands in that diner's life. No
  other free part there that takes its shape is closer in flavor and size.
- Of the parts that it's given, the search for ties finds exactly the others that are just as close.
- Scraping and serving move no other trouble, and one that's refused changes nothing.
- Scraping leaves the part clear. Serving a slice and scraping it off leaves every part as it was.
  A life's flow is worked out from just the troubles that are in it now, and a clear part passes on
  all that enters it. Adding that up over a network is only tested.
- The town always has room for a slice, so you can't be stuck with one.
- The paper comes out exactly when no trouble is on toast.
- Given the amounts at a life's ends, nobody is judged delighted who has less of something that they
  want, or more of what they dread.

A saved day is checked against the first two of those when it's loaded, and is replaced by a new day
if it breaks them.

**Only tested:**

- The amounts that flow. For every way that troubles can be spread over each life, nothing goes
  unaccounted for, and each clear part gets its share. On generated days, serving and scraping
  brings back the very same flow.
- What the cook and the diners say, for every way that troubles can be in a life. Doing what the
  cook says delights the customer, and a hint has the scrapes and slices that the rule above gives.
  The test is handed a slice of the right flavor, which a player has to come by. A grumble names just
  one thing, whose gauge is worse than usual. "Why there?" is true of every slice that could land.
- That ties go to the first part, that every episode can be reached, and that a perfect day can be
  played in eight slices.
- Everything that the page shows and does: maps, gauges, episodes, the paper, dragging, Undo, saving,
  two tabs, and a phone's screen, upright and sideways.

Nothing checks that an episode's prose agrees with its figures. It was written from them. When
another trouble changes which ends rise and fall, the page tells a plainer ending in its place.

## The code

| In site/src | |
|-|-|
| rules/ | The networks, the flow, moods, cures, and where each trouble is. No vars or views |
| story/ | The episodes' scripts, the paper, and the page's other sentences |
| art/ | The SVG drawings, and where things go on a map |
| day.stet, dragging.stet, screen.stet | The page's state |
| The rest | Its views, starting from app.stet |

The page uses Stet's look, icons, dialogs, tabs, tooltips and undo. It leaves these parts:

- extra/sortable reorders rows, and extra/gestures pans and zooms. A slice is dropped on a person.
- widgets/toasts would vanish, and would cover the toast rack. Advice stays in a line above the map.
- extra/data_table sorts and filters, which the fixed list of six troubles has no use for.
