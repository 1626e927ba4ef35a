# Trouble on Toast

Scrape a traffic jam off the town and serve it for breakfast. Your café can remove any trouble,
provided that somebody eats it, and then the same kind of trouble takes hold in the diner's life.
The jam might stop a novel, or finally halt a rumor.

    stet run --watch    # serves the page at http://127.0.0.1:8080
    stet release        # writes the site to site/dist

It's written in Stet, whose pages are experimental. It has only been tried in Chromium. The cook's
search runs as WebAssembly, so a host that sets its own content policy has to allow that. Where the
browser or the host has turned it off, the page says only that, and touches nothing that's saved.

## How to play

1. **Scrape** a trouble off a map, by pressing it. It goes onto toast, in a rack that holds three.
2. **Look** into a life, by choosing someone at the counter. Each life is a small network of money,
   news, chores and affection, which ends in things that they want and one that they dread.
   Press a sign on the map to read about its part.
3. **Serve** the slice, by pressing a plate or dragging it there. A comic strip shows what follows.

A day is perfect when nothing's on toast, the town and everyone who's in are delighted, and any order
is met. **Hint** says what someone needs, and **What next?** names a move on a shortest way to a
perfect day. **Close up** has the pigeon take any leftovers home, and prints the evening paper. The
**Scrapbook** collects the 44 episodes. The day, your bests and the scrapbook are saved in the browser.
Undo lasts until the page is reloaded or another tab makes a move, which also puts the paper away.

## The week

**Week** lists seven days, which are all open. Choosing one begins its morning, and **Start over**
begins the same day again. Undo takes back either.

| Day | Away | Order | Out of town in the morning | Par |
|-|-|-|-|-|
| Monday | | | | 8 |
| Tuesday | Asha, Nell | | | 6 |
| Wednesday | Odile | Tomas's savings at least 200% | | 8 |
| Thursday | Odile, Augustus | Sam at least 200% | The jam | 8 |
| Friday | Tomas | The cold vault at most 40% | | 9 |
| Saturday | Asha | The till at least 200% | All six | 9 |
| Sunday | Bram, Tomas, Asha | Nell's hull at least 200% | | 11 |

- No trouble is ever in the life of someone who's away, and that life is never shown. If Undo or
  another tab sends away the customer in the window, it shows the town. Their chair and their plate
  both say that they're away, whether or not there's a slice to serve. The score and the paper leave
  them out, and the scrapbook keeps their episodes.
- An order goes by the rounded figure on its gauge.
- A day's best is the fewest slices in which it has been made perfect, with or without help. It counts
  from the moment that the last slice is eaten, and nothing takes it back.
- From anywhere, following the cook makes a perfect day in exactly the slices stated, and no way takes
  fewer. In the morning, that's par. Scrapes aren't counted.
- A save from before there was a week opens as Monday. If it's perfect, it counts toward Monday's best.

## Closing up

- The pigeon takes each slice in the rack home, to the part of town where that trouble is on Monday
  morning. Each counts as a slice served. There's no episode, and the scrapbook gains nothing.
- When the paper comes out, nothing is on toast, there are still six troubles, and none has moved that
  wasn't on toast.
- The paper's "took home" names just the leftovers that are now on their home parts, and is left out if
  there are none. Each other leftover then has a sentence that says where the pigeon left it. Both go
  in the order of "All 6 troubles".
- One Undo puts them all back, with their flavors and the earlier count. With an empty rack, closing
  up only prints the paper, and there's nothing to undo.

Two older rules come before "home". Either way the café closes, with the same count.

- *No part holds two troubles.* If the other trouble of its shape is on a leftover's home, the leftover
  goes to the town's other part for that shape.
- *No way takes fewer slices than the cook's.* Going home can give a trouble a flavor that serving it
  wouldn't, and you can keep serving afterward. So if going home would bring a perfect day nearer by
  more slices than it counts, the leftovers land just as if each were served to the pigeon, in the
  order of the list. Otherwise Saturday could be done in 8: serve Nell the jam, scrape the goose,
  close up, and six more would do. It applies to about 55,000 of the 91 million positions.

## What the brief left open

- There are six troubles, two of each shape. A *blockage* sends the flow another way, if there is
  one. A *leak* loses half, which sometimes turns up elsewhere. An *endless circle* keeps it all.
- Toast is a place too. The pigeon eats for the town, so a slice that nobody wants can go back there.
- The *closest match* is a free part that can take the shape. A part of the slice's own flavor comes
  first, then the nearest in size, and then the one that's listed first. If there's no such part,
  the slice is sent back. "Why there?" names every other free part that was just as close, as a tie,
  even between parts that lack the slice's flavor.
- A slice tastes of whatever it was last scraped from, so a trouble may have to pass through one
  life to suit another.
- A customer is delighted if something is better than usual and nothing is worse. The town is
  delighted when it's as usual.
- Every percentage is the exact figure, rounded to the nearest whole number, with a half going up.
- A hint is about a life as it is now. A delighted customer may have to eat more, so it says just that
  they're delighted already, and gives their order if that's unmet. If scraping alone would
  delight a customer, it names the fewest troubles to scrape off. Otherwise it names the fewest after
  which one slice would do, and offers every such slice that can be made, in its part's own flavor.
  A troubled town just wants its troubles gone, and a clear one nothing.
- An offer can be made if a slice of its shape and flavor is on toast, or if another part of that
  flavor takes that shape, in the town or in the life of someone who's in. If none can, the hint names
  the shape and the part, asks for no flavor, and says that the slice has to land there by size.
- A customer makes their opening remark while they have no trouble, and the pigeon while all three of
  its gauges are at 0%. Whoever is delighted gives thanks. At any other time, a diner grumbles about
  the first of their gauges that's worse than usual.
- An episode has its written ending if the same ends rise and fall as in its script, and each to the
  same level: nothing, less than usual, or more. It's "Nothing Doing" if nothing was coming that way.
  Any other has a sentence for each end that the slice changed, in the order of the gauges. That says
  whether the end gets more, less or nothing at all, compared with just before the slice. If no end
  changed, it says that the slice makes no difference.
- An episode's third picture agrees with the figures below it. It shows each end that the slice changed,
  by its picture from the map, from left to right in the order of the gauges. Each has an arrow up for
  more, an arrow down for less or a cross for nothing at all, in its figure's color. They stand on the
  table, clear of the face and the speech bubble. If no end changed, there are none.
- Pressing a sign, by finger, mouse, Enter or Space, puts its part in the notice: its own size,
  however swollen its stream, its flavor and every shape that it takes. That moves no trouble, and
  leaves the picked slice and Undo alone.
- On a phone that's held sideways (under 960 pixels wide and at most 520 high), a scrape leaves the
  scraped part in sight, with the slice and all seven plates.
- In a small window, the page scrolls to show a hint, a refusal, what a sign says, or whatever Tab
  reaches in a life.
- With a font size over 16 pixels, up to 24, the map's names are at least as large as they are at 16 in
  the same window. The page scrolls to make room, but never sideways. The words on the counter only
  grow as far as they fit, and in a low window the notice scrolls away with the map.

The paper's headline is the first of these that fits. It counts only the customers who are in, and
the town isn't one.

| Headline | When |
|-|-|
| Same Troubles as Ever; Everyone Thrilled | The day is perfect |
| Café Opens; Nothing Changes | Every trouble is in the life where it began the day |
| Diners Blame Breakfast | More customers are miserable than delighted |
| Town Runs Smoothly, at Some Cost | The town has no trouble, and a customer is torn or miserable |
| Toast Does Some Good, Experts Concede | A customer is delighted |
| Mixed Feelings on Toast | Any other day |

## Limits

- The scrapbook is saved as a whole. A browser that's killed can lose its last minute, and one entry
  that can't be read empties it.
- A saved day isn't checked against its count of slices, so someone who edits their own save can have
  a perfect day, and a best, in 0.
- The bests are saved as a whole too, apart from the day.
- The page waits while the cook thinks. On a desktop that's usually a few hundredths of a second, and
  under half a second for the hardest position that's been found. That position took 1.8 s with the
  processor slowed four times, and no real phone has been timed. Closing up asks the cook twice, if a
  leftover's home isn't where serving it to the pigeon would put it.
- The paper's count of slices stops at a million, and the café goes on serving.
- Undo goes back 1,000 moves at most.
- In a window 320 pixels wide, a full rack can be cut off at its ends.
- In an upright window as low as 390 by 500, a scrape jumps the page down to the counter.

## The rules, and how they're kept

**Proved**, in site/src/rules and site/src/story/report.stet. Two gaps apply to every rule here. The
proofs stop at the page, so what it asks of these rules, and how it words and draws their answers, is
only tested. And they show that an answer is right, but not that one always comes: that no flow
overflows, and that the cook always answers, is only tested.

- *Where troubles are.* There are always six, two of each shape, and none ever changes shape. Each is in
  exactly one place: on one part that can take its shape, or on toast. None is in the life of someone
  who's away. No part holds two, and the rack never holds more than three. Neither the rack nor a life
  lists a trouble twice.
- *Moves.* A trouble can be scraped off its part unless the rack has three already, and then tastes
  of that part. A slice is eaten whenever the diner is in and has a free part for it, which the town
  always has. Neither moves another trouble, or changes the weekday. A move that's refused changes
  nothing, and has the right reason.
- *Closing up* puts every leftover in the town, counts each as a slice, and moves no other trouble.
  With an empty rack it changes nothing. Each leftover goes home if its home is free, unless going home
  would be a shortcut to a perfect day. Where in town they land then is only tested. Closing up and
  serving on never takes fewer slices than the cook's way. Once the rack is cleared, the paper can be
  printed. Clearing it may mean asking the cook, so that the café always closes is only tested.
- *The closest match.* A slice that's served lands in its diner's life. No other free part there that
  takes its shape is closer in flavor and size, and none that's just as close is listed earlier. The
  parts that count as a tie are exactly the others that are just as close.
- *The flow.* A blockage lets nothing in, a leak loses half, and a circle keeps it all. Each stop has
  just what starts there and what's brought to it. Unless every way out is blocked, all of that
  leaves, and each open way gets at least its share by size, rounded down.
- *Scraping restores the flow.* The scraped part, like any clear one, gets at least its usual share of
  what reaches its start, and passes all of it on. A life's flow depends only on the troubles that are
  in it now, and with none it's the usual one. Serving a slice and scraping it off brings back the very
  same flow in every life.
- *Moods.* A customer is delighted if some end is better than usual and none is worse, and as ever if
  none has changed. The town is delighted if none is worse. Anyone with a worse end is torn if another
  is better, and otherwise miserable.
- *A percentage* is its amount's share of the usual one, to the nearest whole number, with a half going
  up. That the amount itself is exact is only tested.
- *A perfect day* is exactly one with nothing on toast, the town and everyone who's in delighted, and
  any order met. Comparing an order with its gauge's figure is only tested.
- *The paper* only comes out once nothing is on toast. It has the true mood and troubles of just those
  who are in. It calls the day perfect exactly when it is, and so never while a customer who's in has
  no trouble. Each headline is given on exactly the days that the table above says. It lists as taken
  home exactly the leftovers that are on their home parts, and has each other one on the part where it
  is. How it words that, and its other sentences, are only tested.
- *The cook's way* is a shortest: from any position of any day, no scrapes and slices make it perfect
  in fewer slices. The cook has no move to name exactly when the day is perfect. If you make the move
  and ask again, there's one slice fewer to go after a slice, and just as many after a scrape. That the
  way itself works is checked on every call.
- *A best* is only set by a perfect day, and is then the lesser of its slices and that day's old
  best. Setting one never loses or worsens any.
- *The count of slices* starts at 0, and each slice that's eaten adds one, up to a million.
- *A hint* only has you scrape troubles that are in that life. If scraping alone can delight the
  customer, it names the fewest scrapes that will. Otherwise it names the fewest after which one more
  trouble would, and finds every shape and part that would do. Of those, its offers are exactly the
  ones that can be made, as that's defined above. That a player can really come by such a slice, and
  that it lands on that part, is only tested.

**Worked out by the build,** for every case, so that `stet prove` fails if one is false:

- Without trouble, each part carries its full size.
- One trouble, on the right part, can delight any customer who has none. Given that, it's proved that
  the cook never runs out of hints.
- The town isn't delighted while it has any trouble. Given that, it's proved that the paper never
  calls such a day perfect, nor one that closed with leftovers.
- Every trouble that can land has a script, whose `figures` are just what it does to that life.

**Checked at run time:** a saved day that breaks a rule about where troubles are, or whose count of
slices is outside 0 to a million, is replaced by a fresh Monday when it's loaded. The cook's way is
played through by the café's own rules before its first move is named, and has to end in a perfect day.

**Only tested:**

- For every way that troubles can be spread over each life: the amounts are just an exact model's,
  with nothing rounded, each percentage is that model's, and the total is accounted for. Scraping a
  trouble off lets more along its part, unless nothing was coming.
- What the cook and the diners say, for every way that troubles can be in a life. Doing what the
  cook says delights the customer, and a hint has the scrapes and slices that the rule above gives.
  On each day, a hint asks for a slice just if it's on toast, or four meals from the morning can make
  it. A grumble names just one thing, whose gauge is worse than usual. "Why there?" is true of every
  slice that could land.
- That every episode can be reached on a Monday.
- That the week is as its table says, and that following the cook from each morning takes par.
- That the cook always answers. slow/every_day.stet works out all 91 million positions by a plain
  model, in four minutes. None is a dead end or needs over 12 slices, and the cook agrees on 200 at
  each distance on each day, within a second. Closing up agrees on as many, and on up to 200 more where
  going home would be a shortcut. The gate doesn't run it, so run it if a life, a day, the search or
  closing up changes.
- Which ending is told, for every way that troubles can be in a life, and that one which is put
  together says just what its figures do. Each life's longest fits its panel on a phone.
- That the third picture's arrows and crosses say what the figures do, for every way that troubles can
  be in a life. In all 44 episodes, the page draws them in the figures' order and colors, inside the
  picture and clear of each other, the face and the speech bubble, at five sizes of screen.
- That every sign gives its own part and moves no trouble, however it's pressed.
- Everything that the page shows and does: maps, gauges, episodes, the paper, the week, empty chairs,
  orders, when a best is noted, dragging, Undo, saving, two tabs, the keyboard, and a phone's screen, upright and sideways.
- That larger text shrinks no name on the map, and leaves every control and gauge within reach, in 16
  sizes of window. A page test can't set the font size, so test/large_text.py drives Chromium itself.
- That the page says it needs WebAssembly just when that's off, and leaves what's saved alone.
  test/without_wasm.py tries that in the same way, under three content policies.

Only a reader can check that a script's prose agrees with the figures beside it, so reread it when
they change. The same goes for the jokes in story/outcome.stet, where a test reads only the end's name
and "more", "less" or "nothing".

## The code

| In site/src | |
|-|-|
| rules/ | The networks, the flow, moods, cures, the week, and where each trouble is. No vars or views |
| rules/flow_laws.stet, flow_lemmas.stet | What's proved of a flow, and how |
| rules/cook.stet | The shortest way. search.stet finds it, with goals.stet, board.stet and estimate.stet |
| rules/closing.stet | Where the leftovers go, and why that's no shortcut |
| rules/moves.stet, search_laws.stet, estimate_laws.stet | What "shortest" means, and why it's so |
| story/ | The episodes' scripts and endings, the paper, and the page's other sentences |
| art/ | The SVG drawings, and where things go on a map |
| day.stet, dragging.stet, screen.stet | The page's state |
| The rest | Its views, starting from app.stet |

site/public/needs_wasm.js is the page's only JavaScript of its own, since it has to run where the Stet
code can't. For its sake, app.stet lets site/public hold scripts, which Stet doesn't check.

The page uses Stet's look, icons, dialogs, tabs, tooltips and undo. It leaves these parts:

- extra/sortable reorders rows, and extra/gestures pans and zooms. A slice is dropped on a person.
- widgets/toasts would vanish, and would cover the toast rack. Advice stays in a line above the map.
- extra/data_table sorts and filters, which the fixed list of six troubles has no use for. Nor has
  the week, whose seven days are each one button, and which has to fit a phone held either way.
