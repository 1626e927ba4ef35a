import ../rules/cafe { Cafe }
import ./cast

test "an episode counts only its own trouble's doing" {
  reviews_blocked = Snag { part: :reviews, shape: :blockage }
  episode = Episode { trouble: :purse, part: :verses, others: [reviews_blocked] }
  expect episode.changes() == [Change { stop: :rent, before: 360, after: 180 }]
  expect episode.reaction() == :miserable
  expect episode.telling().quote == "Would he take a sonnet?"
}

test "an aftermath isn't told if another trouble has made it untrue" {
  // The script has Bram get home early, which he can't while the way there is blocked.
  walk_blocked = Snag { part: :walk_home, shape: :blockage }
  episode = Episode { trouble: :jam, part: :rumor, others: [walk_blocked] }
  expect episode.telling().title == "You’ll Never Guess"
  expect not episode.telling().aftermath.contains("gets home early")
  expect Episode { ..episode, others: [] }.telling().aftermath.contains("gets home early")
}

test "a trouble has nothing to do where nothing flows" {
  rumor_blocked = Snag { part: :rumor, shape: :blockage }
  episode = Episode { trouble: :pipe, part: :whispers, others: [rumor_blocked] }
  expect episode.telling().title == "Nothing Doing"
  expect episode.changes().is_empty()
}

// Each trouble's episode beside the others, for every way that troubles can be spread over a life.
fn every_episode() -> List<Episode> {
  Life.all.flat_map(life => flow.all_spreads(life)).flat_map(snags => {
    snags.map(snag => {
      trouble = Trouble.all.first_where(it => it.shape == snag.shape) else panic("no such trouble")
      Episode { trouble, part: snag.part, others: snags.filter(it => it != snag) }
    })
  })
}

test "every episode can be told beside any other troubles, and claims no change that didn't happen" {
  for episode in every_episode() {
    if episode.is_dry() { expect episode.changes().is_empty() }
    if episode.telling().aftermath == episode.script().aftermath {
      expect episode.reaction() == Episode { ..episode, others: [] }.reaction()
    }
  }
}

// For each end of the life, 1 if the trouble makes it rise, -1 if it falls, and otherwise 0.
fn movements(snag: Snag, others: [Snag]) -> List<Int> {
  life = snag.part.life()
  (before, after) = (flow.run(life, others), flow.run(life, others + [snag]))
  life.ends().map(end => (after.at(end) - before.at(end)).clamp(-1, 1))
}

// Prose can say that an end has nothing, or less or more than usual, so its gauge has to agree.
fn gauges_bear_out(day: Cafe, script: Script) -> Bool {
  script.figures.all(((end, written)) => {
    shown = mood.percent_of_usual(end, day.flow(end.life).at(end))
    match written {
      0 => shown == 0
      1..=99 => 0 < shown < 100
      else => shown > 100
    }
  })
}

test "on every day, an aftermath is told exactly when the ends move and end up as in its script" {
  for life in Life.all {
    for day in cafe.all_days(life) {
      for trouble in day.troubles_in(life) {
        :lodged(part) = day.place_of(trouble) else panic("it's in the life")
        episode = Episode { trouble, part, others: day.snags(life).filter(it => it.part != part) }
        (snag, telling, script) = (episode.snag(), episode.telling(), episode.script())
        expect (telling.aftermath == script.aftermath)
          == (movements(snag, episode.others) == movements(snag, [])
            and gauges_bear_out(day, script))
        expect (telling.title == script.title) == (day.flow(life).at(part.from) > 0)

        // The comic's figures end at what the gauges then show.
        expect episode.changes().all(change => change.after == day.flow(life).at(change.stop))
      }
    }
  }
}

// What a reader takes from each sentence: the ends that it names, and what it says that they get.
fn read_ending(words: Str, life: Life) -> List<(List<Stop>, List<Text>)> {
  words.split_text(". ").list().map(sentence => {
    plain = sentence.lower_ascii().replace("fewer", "less")
    amounts: List<Text> = ["more", "less", "nothing"]
    (cast.subjects(sentence, life), amounts.filter(amount => plain.contains(amount)))
  })
}

// The same from the figures under the comic, which are the gauges just before and after the slice.
fn read_figures(episode: Episode) -> List<(List<Stop>, List<Text>)> {
  life = episode.life()
  (earlier, later) = (flow.run(life, episode.others), flow.run(life, episode.snags_after()))
  life.ends().filter_map(end => {
    (before, after) =
      (mood.percent_of_usual(end, earlier.at(end)), mood.percent_of_usual(end, later.at(end)))
    if after == before { return none }
    ([end], [if after == 0 { "nothing" } else if after > before { "more" } else { "less" }])
  })
}

test "beside any other troubles, an ending that isn't a written one says just what its figures do" {
  for episode in every_episode() {
    Telling { title, aftermath, .. } = episode.telling()
    if title == "Nothing Doing" or aftermath == episode.script().aftermath { continue }

    figures = read_figures(episode)
    expect figures.size == episode.changes().size
    expect read_ending(aftermath, episode.life())
      == (if figures.is_empty() { [([], [])] } else { figures })
    expect aftermath.contains("makes no difference") == figures.is_empty()
    expect not aftermath.bytes.any(byte => byte.is_digit())
    expect Trouble.all.all(it => not aftermath.contains(it.name))
  }
}

test "beside any other troubles, the last picture's marks say just what the figures do" {
  for episode in every_episode() {
    expect read_figures(episode).map(((ends, amounts)) => (ends[0], copy amounts[0]))
      == episode.changes().map(it => (it.stop, Text(outcome.trend_of(it).name)))
  }
}

test "every end can be told as more, less or nothing, even where no day yet leads to that" {
  for life in Life.all {
    for stop in life.ends() {
      for (after, amount) in [(90, "more"), (30, "less"), (0, "nothing")] {
        expect read_ending(outcome.tell(Change { stop, before: 60, after }), life)
          == [([stop], [amount])]
      }
    }
  }
}

test "an ending speaks of one other trouble, if that's all there is" {
  others = [Snag { part: :lovers_walk, shape: :circle }]
  expect Episode { trouble: :pipe, part: :water_main, others }.telling().aftermath
    == "With the other trouble there, this one makes no difference."
}
