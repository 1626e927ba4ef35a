// The day's state, and everything that a person can do to change it.
import storage
import extra/undo
import ./rules/bests { Bests }
import ./rules/cafe { Cafe, Refusal }
import ./rules/closing
import ./rules/lives { Life, Part }
import ./rules/troubles { Slice, Trouble }
import ./rules/week { Weekday }
import ./screen
import ./story/clippings { Clipping, Clippings }
import ./story/diary
import ./story/episode { Episode }
import ./story/report { Report }
import ./story/hints
import ./story/next_move
import ./story/notices
import ./story/places
import ./story/reasons

live saved = storage.slot("cafe", Cafe(), on.outside_change: follow_other_tab())
var history = undo.History<Cafe>.new()

pub live cafe = @saved.value
pub live can_undo = @history.can_undo()

live scrapbook = storage.slot("scrapbook", Clippings {})
pub live clippings = @scrapbook.value

// These are saved apart from the day, so that nothing that's done to the day can lose one.
live record_book = storage.slot("bests", Bests())
pub live bests = @record_book.value

var last_visited = Life.town

// The life that's in the window. Undo or another tab can change the day to one when it's away.
pub live visiting = if is_away(@last_visited) { Life.town } else { @last_visited }

var last_picked = Trouble.jam

// The slice that would be served next. There's one whenever the rack isn't empty.
pub live picked = @cafe.slice_of(@last_picked).map(it => some(it)) else @cafe.slices().first()

pub data Notice { text: Text, is_refusal: Bool = false }

var news: Notice? = none

pub live notice = @news else Notice { text: notices.advice(@cafe, @visiting, @picked) }

pub data Meal { episode: Episode, slice: Slice, reason: Text }

// The meal whose episode is being shown.
pub var last_meal: Meal? = none

// The evening paper, while it's being read.
pub var paper: Report? = none

// The part that the knife is passing over. It's only for show, since the scrape is made at once.
pub var under_the_knife: Part? = none

action show_knife(part: Part) {
  restart if running

  @under_the_knife = part
  await sleep(700ms)
  @under_the_knife = none
}

// This is all that a press has to show for itself, and a short window may be scrolled past it.
fn answer(reply: Notice) {
  @news = reply
  Window.scroll_into_view("notice")
}

fn refuse(text: Text) { answer(Notice { text, is_refusal: true }) }

pub fn is_away(life: Life) -> Bool { week.is_away(@cafe.weekday, life) }

pub fn visit(life: Life) {
  if is_away(life) { return refuse(notices.away(life)) }
  @last_visited = life
  @news = none
}

pub fn ask_for_hint() { answer(Notice { text: hints.for_life(@cafe, @visiting) }) }

pub fn ask_what_next() { answer(Notice { text: next_move.what_next(@cafe) }) }

pub fn read_sign(part: Part) { answer(Notice { text: places.sign(part) }) }

pub fn pick(trouble: Trouble) {
  @last_picked = trouble
  @news = none
}

pub fn scrape(trouble: Trouble) {
  (before, part) = @saved.change(it => (copy it, it.scrape(trouble))) catch Refusal(why) {
    return refuse(notices.refused(why, trouble, @visiting))
  }

  @history.record(before)
  @last_picked = trouble
  @news = Notice { text: notices.scraped(trouble, part) }
  show_knife(part)
  Window.focus("slice-{trouble.name}")

  // So little of the map shows there that the trouble may have been half behind the counter.
  if screen.is_sideways() { Window.scroll_into_view("part-{part.name}") }
}

pub fn serve(life: Life) {
  if is_away(life) { return refuse(notices.away(life)) }
  slice = @picked else return refuse("There’s nothing to serve. Scrape a trouble off a map first.")
  visit(life)
  trouble = slice.trouble
  (before, part) = @saved.change(it => (copy it, it.serve(trouble, life))) catch Refusal(why) {
    return refuse(notices.refused(why, trouble, life))
  }

  @history.record(before)
  note_best()
  episode = Episode { trouble, part, others: before.snags(life) }
  reason = reasons.reason(slice, part, before.openings(trouble, life))
  @last_meal = Meal { episode, slice, reason }

  clipping = Clipping { trouble, flavor: slice.flavor, part }
  if not episode.is_dry() { @scrapbook.change(it => it.add(clipping)) }
}

fn note_best() {
  today = @cafe
  if @bests.is_beaten_by(today) { @record_book.change(it => it.note(today)) }
}

// A day that was made perfect before there were bests counts too.
task note_saved_best { note_best() }

// A perfect day closes by itself, once its last episode has been read.
pub fn clear_table() {
  @last_meal = none
  if report.of_day(@cafe) is some(today) and today.is_perfect() { @paper = today }
}

pub fn close_up() {
  leftovers = if @cafe.has_leftovers() { clear_rack() } else { [] }
  @paper = report.of_closing(@cafe, leftovers)
}

// It's one move, however many slices there were. Returns their troubles.
fn clear_rack() -> List<Trouble> {
  before = @saved.change(it => replace(edit it, closing.cleared(it)))
  @history.record(before)
  @news = none
  before.leftovers()
}

pub fn reopen() { @paper = none }

pub fn take_back() {
  var earlier = copy @cafe
  if not @history.undo(edit earlier) { return }
  @saved.set(earlier)
  @news = none
}

pub fn start_over() { begin(@cafe.weekday) }

pub fn begin(weekday: Weekday) {
  morning = Cafe(weekday: weekday)
  if @cafe != morning { @history.record(@cafe) }
  @saved.set(morning)
  @paper = none
  @last_visited = :town
  @news = Notice { text: diary.morning(weekday) }
  Window.scroll_into_view("today")
}

// Undo mustn't erase what another tab has done, and what was said of the day may now be untrue.
fn follow_other_tab() {
  @history.clear()
  @news = none
  @paper = none
}
