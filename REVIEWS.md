# Reviews

## 2027-01-09, of fefe58f

**No bug found.**

### For the owner to decide

README.md owns up to each of these. All were seen in the released page.

1. **The paper says that a leftover went home when it didn't, though its home was free.** Choose
   Saturday, serve Nell (or Augustus) the jam, scrape the goose and close up. By the ticket, the goose
   goes to the post round, and the town's gauges are 75%, 92% and 100%. It lands on Bridge Street, and
   they're 0%, 200% and 100%. The paper still says "The pigeon took home the stubborn goose." This is
   the rule against shortcuts. It's rare, but here it's one slice into the day, and a player can't
   foresee it. Should leftovers always go home, as README.md asks? If not, should the paper say where
   this one went?
2. **The line is the same when the home is taken.** On Monday, serve Bram the jam, scrape the goose and
   then the jam, serve the pigeon the jam, and close up. The jam has the post round, so the goose lands
   on Bridge Street, and the paper says that it was taken home. The ticket doesn't cover this case.
3. **On Thursday, two hints ask for a slice that can't be made.** In the morning, Nell's hint asks for a
   blockage that tastes of money, and Asha's for a circle that tastes of chores. With Odile and
   Augustus away, only the very part that the hint names gives that flavor. You settled that a hint
   names the part's own flavor, but that was before anyone could be away. "What next?" does get
   through the day, with slices of other flavors.
4. **"What next?" may take over a second on a phone.** From the hardest known position (in
   what_next.tests), it took 0.44 s on a desktop, and 1.8 s with Chromium's processor slowed four
   times. The week's ticket asked for a second. No real phone was tried.
5. **One unreadable entry empties the scrapbook.** With two episodes saved and one part's name
   misspelled by hand, it showed 0 of 44. I found no way to cause that by playing.

### What was tried

All but the last is on the release build, in Chromium.

- Random play on all the days, against a separate model in Python: about 3,700 scrapes, 1,500 meals,
  800 closings (550 with leftovers) and 450 Undos, with reloads and a second tab. Places, moods, the
  paper's count and line, the comic's figures, and the third picture's marks and colors all agreed.
- All 44 third pictures, by eye, at the narrowest width that has three in a row. Tuesday's last one on
  a desktop and an upright phone.
- Double clicks and double taps on "Close up", a plate and "Carry on", at six sizes or more. Holding
  Enter on "Close up", and closing up in the middle of a drag.
- A move in another tab while the paper is open, and Back to a tab that had missed a move. Start over
  and Undo after a perfect day, and then closing up and reloading, which kept the best. Full storage,
  of which the page warns.
- slow/every_day.stet, which passes, and agrees with README.md's 55,000 shortcuts.

## 2027-01-09, of ffa0788

A second look at the same code, where the first didn't go. **No bug found.**

### For the owner to decide

The five above are still open. These were seen in the released page too. None gives a wrong answer,
and no ticket covers the first three.

6. **Larger text makes the map smaller, until it can't be read.** Set Chromium's font size to 24 pixels
   ("Very large"), and open the page in a laptop's window of 1366 by 625. The map is 111 pixels high,
   where it's usually 350, and the parts' names are 4 pixels high, where they're usually 14. At 20
   pixels ("Large"), they're 10. Should the page scroll, and leave the map its size?
7. **Without Wasm, the whole page is blank, and doesn't say why.** Start Chromium with
   `--js-flags=--jitless`, which turns Wasm off, or serve the page with a content policy that forbids it.
   README.md warns a host about the policy, but speaks only of the cook's search, and not of a player
   whose browser has Wasm off. Should the café open without the cook, or at least explain?
8. **A full rack can be too wide for a small phone.** At 320 by 568, with both blockages and a circle on
   toast, all tasting of affection, the page is 331 pixels wide and the rack's ends are cut off. It
   fits at 360, unless the text is "Large", which makes it 392.
9. **Bram's hint also offers a slice that can't be made,** as in 3. On Tuesday, and on Saturday once the
   meeting is scraped off, it offers a leak on the whispers that tastes of news. With Asha away, only the
   whispers give a leak that flavor. His other two offers can be made. By a model of every hint on
   every day, Asha and Nell on Thursday are the only ones who get no offer that can.
10. **Undo stops after 1,000 moves.** README.md says that it lasts until a reload or another tab's move.
    After 510 scrapes and 510 slices, it went back as far as the tenth slice. A line under "Limits"
    would do.

### What was tried

All of it is on the release build, in Chromium.

- The whole week by keyboard alone, following "What next?". Each day took par, and kept its best.
  Holding Enter or Space on "Week", a plate and a trouble, and Escape in an episode over the scrapbook.
- Following the cook from 467 random positions, on all the days. The count fell by just the slices
  served, and the paper came out at 0. No answer, and no closing up, took over 0.13 s.
- All 379 ways that troubles can be spread over a life, at three sizes of screen, against a separate
  model in exact fractions. Every mood agreed, and no trouble or sign was covered by another. The
  gauges agreed too, but for eight that are a point low from rounding down, such as 43% for 43.75%.
- The first two pictures of all 44 episodes, by eye, and their scripts against their figures.
- Dragging by finger: to a diner, to a refusal, to an empty place, canceled, with a second finger, and
  while the phone is turned. Double presses on each day of the week, and on the buttons that open and
  close the week, the scrapbook and the guide, at eight sizes.
- Storage that's blocked, and a frozen tab that missed a move. Two tabs that scrape in the same instant
  keep just one of the scrapes, but both then show the same day. That took a script.
- Dark mode, high contrast, larger text, and low or narrow windows down to 320 pixels.
