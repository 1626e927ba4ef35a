# Reviews

## 2027-01-09, of fefe58f

**No bug found.**

### For the owner to decide

README.md owns up to each of these. All were seen in the released page.

1. **The paper says that a leftover went home when it didn't, though its home was free.** Choose
   Saturday, serve Nell (or Augustus) the jam, scrape the goose and close up. By the ticket, the goose
   goes to the post round, and the town's gauges are 75%, 92% and 100%. It lands on Bridge Street, and
   they're 0%, 200% and 100%. The paper still says "The pigeon took home the stubborn goose." This is
   the rule against shortcuts. It's rare, but here it's one slice into the day, and a player can't
   foresee it. Should leftovers always go home, as README.md asks? If not, should the paper say where
   this one went?
2. **The line is the same when the home is taken.** On Monday, serve Bram the jam, scrape the goose and
   then the jam, serve the pigeon the jam, and close up. The jam has the post round, so the goose lands
   on Bridge Street, and the paper says that it was taken home. The ticket doesn't cover this case.
3. **On Thursday, two hints ask for a slice that can't be made.** In the morning, Nell's hint asks for a
   blockage that tastes of money, and Asha's for a circle that tastes of chores. With Odile and
   Augustus away, only the very part that the hint names gives that flavor. You settled that a hint
   names the part's own flavor, but that was before anyone could be away. "What next?" does get
   through the day, with slices of other flavors.
4. **"What next?" may take over a second on a phone.** From the hardest known position (in
   what_next.tests), it took 0.44 s on a desktop, and 1.8 s with Chromium's processor slowed four
   times. The week's ticket asked for a second. No real phone was tried.
5. **One unreadable entry empties the scrapbook.** With two episodes saved and one part's name
   misspelled by hand, it showed 0 of 44. I found no way to cause that by playing.

### What was tried

All but the last is on the release build, in Chromium.

- Random play on all the days, against a separate model in Python: about 3,700 scrapes, 1,500 meals,
  800 closings (550 with leftovers) and 450 Undos, with reloads and a second tab. Places, moods, the
  paper's count and line, the comic's figures, and the third picture's marks and colors all agreed.
- All 44 third pictures, by eye, at the narrowest width that has three in a row. Tuesday's last one on
  a desktop and an upright phone.
- Double clicks and double taps on "Close up", a plate and "Carry on", at six sizes or more. Holding
  Enter on "Close up", and closing up in the middle of a drag.
- A move in another tab while the paper is open, and Back to a tab that had missed a move. Start over
  and Undo after a perfect day, and then closing up and reloading, which kept the best. Full storage,
  of which the page warns.
- slow/every_day.stet, which passes, and agrees with README.md's 55,000 shortcuts.
