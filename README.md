# Trouble on Toast

Trouble on Toast is a puzzle game in a web page. You run a café that can remove any trouble, provided
that somebody eats it, and then the same kind of trouble takes hold in the diner's life. A traffic jam
might stop a novel, or finally halt a rumor. Your aim is a perfect day, on which every trouble has
found a life that's better for it.

## Running it

It's written in Stet, whose pages are experimental, and it has only been tried in Chromium. You need
Stet, and node 22.15 or later.

    stet run --watch    # serves the page at http://127.0.0.1:8080
    stet release        # writes the site to site/dist

The cook's search runs as WebAssembly, so a host that sets its own content policy has to allow that.
Where the browser or the host has turned it off, the page says only that, and touches nothing that's
saved.

## Playing

Press a trouble on a map to **scrape** it onto toast. Choose someone at the counter to **look** into
their life. Press their plate, or drag the slice there, to **serve** it. Try this on Monday morning:

1. Press the traffic jam. The notice says "You scrape the traffic jam off Bridge Street. It tastes of
   chores. Who’s hungry?"
2. Press Odile's plate. A comic strip shows the jam settling on chapter twelve. Her novel falls to 0%
   and her rent rises to 400%. Press "Carry on", and the counter shows that she's torn.
3. Press the jam on her map, and she's as ever again.
4. Press Bram's plate, and the jam halts the rumor. Press "Carry on", and he's delighted.
5. Press "Close up". The evening paper says "Toast Does Some Good, Experts Concede".

If you're stuck, **Hint** says what someone needs, and **What next?** names a move toward a perfect day.

## Running the checks

    stet prove --thorough                     # proves the claims, in about two minutes
    stet test --thorough --scripts            # runs every test, in about five
    stet test site/src/comic.tests            # runs just one file's tests
    stet run slow/every_day.stet --release    # checks the cook against a plain model, in about four

The first two are the gate. The page's tests need Chromium, and the scripts in test/ need Python 3 as
well. The gate doesn't run slow/every_day.stet, so run it yourself if a life, a day, the search or
closing up changes.

## The rules

### Troubles and moves

- There are always six troubles, two of each shape, and none changes shape. Each is in exactly one
  place, which is either on toast or on a part of a life that can take its shape. No part holds two.
- Any trouble can be scraped off its part, unless the rack has three slices already. A slice tastes of
  whatever it was last scraped from, so a trouble may have to pass through one life to suit another.
- A slice that's served lands on the closest match, which is a free part of the diner's life that can
  take its shape. A part of the slice's own flavor comes first, then the nearest in size, and then the
  one that's listed first. If there's no such part, the slice is sent back.
- "Why there?" names every other free part that was just as close, as a tie, even between parts that
  lack the slice's flavor.
- The pigeon eats for the town, which always has room, so a slice that nobody wants can go back there.
- A move shifts no other trouble, and doesn't change the weekday. One that's refused changes nothing,
  and says why.
- The day's count of slices starts at 0, and each slice that's eaten adds one, up to a million. Scrapes
  aren't counted.

### Flows and moods

- A life is a small network of money, news, chores and affection. For a customer, it ends in things
  that they want and one that they dread. Each end has a gauge. Without trouble, each part carries its
  full size.
- Each stop has just what starts there and what's brought to it. Unless every way out is blocked, it
  shares all of that among the open ways, by their sizes.
- A *blockage* lets nothing in, which sends the flow another way if there is one. A *leak* loses half,
  which sometimes turns up elsewhere. An *endless circle* keeps it all.
- A life's flow depends only on the troubles that are in it now, so scraping one off restores the flow
  that it stopped.
- A percentage is an amount's exact share of the usual one, rounded to the nearest whole number, with
  a half going up.
- A customer is *delighted* if some end is better than usual and none is worse, and *as ever* if none
  has changed. The town is delighted if none is worse, which is only so when it has no trouble. Anyone
  with a worse end is *torn* if another is better, and otherwise *miserable*.

### The week

**Week** lists seven days, which are all open. Choosing one begins its morning, and **Start over**
begins the same day again.

| Day | Away | Order | Out of town in the morning | Par |
|-|-|-|-|-|
| Monday | | | | 8 |
| Tuesday | Asha, Nell | | | 6 |
| Wednesday | Odile | Tomas's savings at least 200% | | 8 |
| Thursday | Odile, Augustus | Sam at least 200% | The jam | 8 |
| Friday | Tomas | The cold vault at most 40% | | 9 |
| Saturday | Asha | The till at least 200% | All six | 9 |
| Sunday | Bram, Tomas, Asha | Nell's hull at least 200% | | 11 |

- A day is *perfect* when nothing is on toast, the town and everyone who's in are delighted, and any
  order is met. An order goes by the rounded figure on its gauge.
- A day's *best* is the fewest slices in which it has been made perfect, with or without help. It
  counts from the moment that the last slice is eaten, and nothing takes it back.
- No trouble is ever in the life of someone who's away, and that life is never shown. If Undo or
  another tab sends away the customer in the window, it shows the town. Their chair and their plate
  both say that they're away, whether or not there's a slice to serve. The score and the paper leave
  them out, and the scrapbook keeps their episodes.

### Help from the cook

- **What next?** names the first move of a shortest way to a perfect day, and how many slices are to
  go. From anywhere, following it takes exactly that many, and no way takes fewer. In the morning,
  that's par.
- **Hint** is about one life, as it is now. A troubled town just wants its troubles gone, and a clear
  one needs nothing. A delighted customer may have to eat more, so the hint says just that they're
  delighted already, and gives their order if that's unmet.
- For any other customer, if scraping alone would delight them, the hint names the fewest troubles to
  scrape off. Otherwise it names the fewest after which one slice would do, and offers every such
  slice that can be made, in its part's own flavor.
- A slice *can be made* if one of that shape and flavor is on toast, or if another part of that flavor
  takes that shape, in the town or in the life of someone who's in. If none can, the hint names the
  shape and the part, asks for no flavor, and says that the slice has to land there by size.

### Episodes and remarks

- Serving a slice shows an episode, and the **Scrapbook** collects all 44.
- An episode has its written ending if the same ends rise and fall as in its script, and each to the
  same level: nothing, less than usual, or more. It's "Nothing Doing" if nothing was coming that way.
  Any other has a sentence for each end that the slice changed, in the order of the gauges. That says
  whether the end gets more, less or nothing at all, compared with just before the slice. If no end
  changed, it says that the slice makes no difference.
- The third picture agrees with the figures below it. It shows just the ends that the slice changed,
  each by its picture from the map, from left to right in the order of the gauges. Each has an arrow
  up for more, an arrow down for less or a cross for nothing at all, in its figure's color. They stand
  on the table, clear of the face and the speech bubble.
- A customer makes their opening remark while they have no trouble, and the pigeon while all three of
  its gauges are at 0%. Whoever is delighted gives thanks. At any other time, a diner grumbles about
  the first of their gauges that's worse than usual.

### Closing up

**Close up** has the pigeon clear the rack, and then prints the evening paper. Each leftover counts as
a slice served, and no other trouble moves. There's no episode, and the scrapbook gains nothing. With
an empty rack, it only prints the paper.

The pigeon takes each leftover *home*, to the part of town where that trouble is on Monday morning,
with two exceptions:

- If the other trouble of its shape is on its home, it goes to the town's other part for that shape.
- Going home can give a trouble a flavor that serving it wouldn't, and you can keep serving afterward.
  So if going home would bring a perfect day nearer by more slices than it counts, the leftovers land
  just as if each were served to the pigeon, in the order of "All 6 troubles". Otherwise Saturday
  could be done in 8, which is under par: serve Nell the jam, scrape the goose, close up, and six more
  would do. This applies to about 55,000 of the 91 million positions.

The paper gives the mood and the troubles of everyone who's in. Its "took home" names just the
leftovers that are now on their home parts, and is left out if there are none. Each other leftover
then has a sentence that says where the pigeon left it. Both go in the order of "All 6 troubles".

Its headline is the first of these that fits. It counts only the customers who are in, and the town
isn't one.

| Headline | When |
|-|-|
| Same Troubles as Ever; Everyone Thrilled | The day is perfect |
| Café Opens; Nothing Changes | Every trouble is in the life where it began the day |
| Diners Blame Breakfast | More customers are miserable than delighted |
| Town Runs Smoothly, at Some Cost | The town has no trouble, and a customer is torn or miserable |
| Toast Does Some Good, Experts Concede | A customer is delighted |
| Mixed Feelings on Toast | Any other day |

### Undo and saving

- **Undo** takes back a move, the choice of a day or "Start over". After closing up, one Undo puts all
  the leftovers back, with their flavors and the earlier count. If there were none, closing up leaves
  nothing to undo.
- Undo lasts until the page is reloaded or another tab makes a move, which also puts the paper away.
- The day, your bests and the scrapbook are saved in the browser.
- A save that has no weekday, from before there was a week, opens as Monday. If it's perfect, it
  counts toward Monday's best.
- A saved day that breaks a rule about where troubles are, or whose count of slices is outside 0 to a
  million, is replaced by a fresh Monday when it's loaded.

### Signs and screens

- Pressing a sign on a map, by finger, mouse, Enter or Space, puts its part in the notice: its own
  size, however swollen its stream, its flavor and every shape that it takes. That moves no trouble,
  and leaves the picked slice and Undo alone.
- On a phone that's held sideways (under 960 pixels wide and at most 520 high), a scrape leaves the
  scraped part in sight, with the slice and all seven plates.
- In a small window, the page scrolls to show a hint, a refusal, what a sign says, or whatever Tab
  reaches in a life.
- With a font size over 16 pixels, up to 24, the map's names are at least as large as they are at 16 in
  the same window. The page scrolls to make room, but never sideways. The words on the counter only
  grow as far as they fit, and in a low window the notice scrolls away with the map.

## Limits

- The scrapbook is saved as a whole. A browser that's killed can lose its last minute, and one entry
  that can't be read empties it. The bests are saved as a whole too, apart from the day.
- A saved day isn't checked against its count of slices, so someone who edits their own save can have
  a perfect day, and a best, in 0.
- The page waits while the cook thinks. On a desktop that's usually a few hundredths of a second, and
  under half a second for the hardest position that's been found. That position took 1.8 s with the
  processor slowed four times, and no real phone has been timed. Closing up asks the cook twice, if a
  leftover's home isn't where serving it to the pigeon would put it.
- The paper's count of slices stops at a million, and the café goes on serving.
- Undo goes back 1,000 moves at most.
- In a window 320 pixels wide, a full rack can be cut off at its ends.
- In an upright window as low as 390 by 500, a scrape jumps the page down to the counter.

## What's proved

The proofs cover site/src/rules and the paper's facts, and they have two gaps. They stop at the
page, so what it asks of the rules, and how it words and draws their answers, is only tested. They also
show that an answer is right, but not that one always comes. That no flow overflows, and that the cook
always answers and so the café always closes, is only tested.

- The rules under "Troubles and moves" are proved, including which parts count as a tie and which
  reason a refusal has. Neither the rack nor a life lists a trouble twice. No trouble is in the life of
  someone who's away.
- Each shape does what its rule says, and each stop shares out just what it has. An open way gets at
  least its share, rounded down. That nothing is ever rounded is only tested.
- A part that's been scraped, like any clear one, gets at least its usual share of what reaches its
  start, and passes all of it on. A life's flow depends only on the troubles that are in it now, and
  with none it's the usual one. Serving a slice and scraping it off brings back the very same flow.
- Each mood is given exactly when it's earned, and each percentage is rounded as its rule says.
- A day is called perfect exactly when it is. Comparing an order with its gauge's figure is only tested.
- A best is only set by a perfect day, and is then the lesser of its slices and that day's old best.
  Setting one never loses or worsens any.
- No way to a perfect day takes fewer slices than the cook's, even by closing up and serving on. The
  cook has no move to name exactly when the day is perfect. If you make the move and ask again, there's
  one slice fewer to go after a slice, and just as many after a scrape. That the way itself ends in a
  perfect day is checked on every call, by playing it through.
- A hint is of the right kind, and names just the scrapes, shapes and parts that its rules say. The
  reminder of an order is only tested, and so is that a player can really come by the slice, and that
  it lands on that part.
- Closing up puts every leftover in the town, counts each as a slice, and moves no other trouble. With
  an empty rack it changes nothing. Each leftover goes home if its home is free, unless that would be a
  shortcut. Where in town it lands otherwise is only tested.
- The paper comes out just when nothing is on toast. It has the true moods and troubles, the right
  headline, and each leftover in its right list and place. It never calls a day perfect while a
  customer who's in has no trouble. The words of its headlines and sentences are only tested.

The build works out four more facts for every case, and `stet prove` fails if one is false:

- Without trouble, each part carries its full size.
- One trouble, on the right part, can delight any customer who has none. Given that, it's proved that
  the cook never runs out of hints.
- The town isn't delighted while it has any trouble. Given that, it's proved that the paper never
  calls such a day perfect, nor one that closed with leftovers.
- Every trouble that can land has a script, whose `figures` are just what it does to that life.

## What's only tested

These are tested for every way that troubles can be in a life:

- The amounts and percentages are an exact model's, and the total is accounted for. Scraping a trouble
  off lets more along its part, unless nothing was coming.
- Doing what a hint says delights the customer. On each day, a hint asks for a slice just if it's on
  toast, or four meals from the morning can make it.
- A grumble names just one thing, whose gauge is worse than usual, and "Why there?" is true of every
  slice that could land.
- An episode has the right ending, and its sentences, arrows and crosses say what its figures do.

The other tests cover the rest:

- The week is as its table says, and following the cook from each morning takes par.
- slow/every_day.stet works out all 91 million positions by a plain model. None is a dead end or needs
  over 12 slices, and the cook agrees on 200 at each distance on each day, within a second. Closing up
  agrees on as many, and on up to 200 more where going home would be a shortcut.
- All 44 episodes can be reached on a Monday, and each has its third picture measured at five sizes of
  screen. Each life's longest ending fits its panel on a phone.
- Page tests go through all that the page shows and does, including every sign, dragging, Undo, saving,
  two tabs, the keyboard, and a phone that's upright or sideways.
- A page test can't change the browser's settings, so two scripts drive Chromium themselves.
  test/large_text.py tries larger text in 16 sizes of window, and test/without_wasm.py tries the page
  with and without WebAssembly, under three content policies.

Only a reader can check that a script's prose agrees with the figures beside it, so reread it when
they change. The same goes for the jokes in story/outcome.stet, where a test reads only the end's name
and "more", "less" or "nothing".

## The code

| In site/src | What's there |
|-|-|
| rules/ | The networks, the flow, moods, the week, and where each trouble is, with no vars or views |
| rules/cook.stet | The shortest way. search.stet finds it, and moves.stet says what "shortest" means |
| rules/cure.stet | The whole rule for a hint |
| rules/closing.stet | Where the leftovers go, and why that's no shortcut |
| Any `_laws` or `_lemmas` file | The proofs about the module that it's named for |
| story/ | The episodes, the paper, and the page's other sentences, in a file for each subject |
| art/ | The SVG drawings, and where things go on a map |
| day.stet, dragging.stet, screen.stet | The page's state |
| The rest | Its views, starting from app.stet |

site/public/needs_wasm.js is the page's only JavaScript of its own, since it has to run where the Stet
code can't. For its sake, app.stet lets site/public hold scripts, which Stet doesn't check.

The page uses Stet's look, icons, dialogs, tabs, tooltips and undo. It leaves these parts:

- extra/sortable reorders rows, and extra/gestures pans and zooms. A slice is dropped on a person.
- widgets/toasts would vanish, and would cover the toast rack. Advice stays in a line above the map.
- extra/data_table sorts and filters, which the fixed list of six troubles has no use for. Nor has
  the week, whose seven days are each one button, and which has to fit a phone held either way.
