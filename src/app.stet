// The state of the interface, and what the player can do to it.
import ./draft
import ./last_calls { LastCalls }
import ./news { News }
import ./plumbing { Link }
import ./season { Days, Refusal, Season }
import ./springs { Spring }
import ./stand { follows }
import ./stops { Stop, needs_window }
import ./window { Window }

// A cell of the board is this many minutes long, and an arrow moves the draft by one cell.
pub const step_minutes = 5

// `skipping` hurries on until a geyser needs a new window, or has its last call.
pub type Pace = paused | running | skipping

pub table Page | key: Char | title: Str {
  field        | '1'       | "Field"
  intervals    | '2'       | "Intervals"
  traces       | '3'       | "Traces"
  survey       | '4'       | "Survey"
  guide        | '?'       | "How to play"
}

pub type App {
  pub season: Season,
  pub page: Page = :field,
  pub selected: Spring = :abbot,
  // The other spring that the notebook holds the selected one up against.
  pub compared: Spring = :bellows,
  // The window that Enter would post for the selected geyser.
  pub draft: Window,
  pub readonly pace: Pace = :paused,
  // The stops that skipping has yet to make in this minute, from west to east.
  pub readonly stops: List<Stop> = [],
  pub readonly last_calls: LastCalls,
  pub is_confirming_quit: Bool = false,
  pub news: News = news.welcome,
}
  // The clock waits while a stop remains.
  claim @stops.is_empty() or @pace is :paused

  // Only moving the clock loses a stop, or adds one.
  claim every method except [seek_next_stop, go_to_waiting_stop, toggle_pause, pass_minute] {
    @stops == old @stops
  }

  // No key brings back a last call that's spent.
  claim every method except [pass_minute] { @last_calls.spent == old @last_calls.spent }

pub fn App.new(seed: u32, days: Days) -> App {
  season = Season.new(seed, days)
  App { draft: draft.initial(season, :abbot), last_calls: LastCalls.new(season), season }
}

pub fn App.select(edit self, spring: Spring) {
  claim identical(@season, old @season)

  if spring == @compared { @compared = @selected }
  @selected = spring
  @draft = draft.initial(@season, spring)
}

pub fn App.compare_next(edit self) {
  @compared = @compared.shifted(if @compared.shifted(1) == @selected { 2 } else { 1 })
}

pub fn App.turn_page(edit self) { @page = Page.all[(Int(@page) + 1) % Page.all.size] }

pub fn App.move_draft(edit self, minutes: Int) { @draft = draft.moved(@draft, minutes, @season) }

pub fn App.resize_draft(edit self, steps: Int) { @draft = draft.resized(@draft, steps, @season) }

pub fn App.center_draft(edit self) {
  claim identical(@season, old @season)

  // It keeps its width and gives enough notice, and is off center only to give that notice.
  spec middle = (old @season).forecast(old @selected)
  claim @draft.width == old @draft.width and @draft.opens >= @season.now() + 20
  claim @draft.opens + @draft.width.minutes / 2 >= middle
  claim @draft.opens + @draft.width.minutes / 2 == middle or @draft.opens == @season.now() + 20

  @draft = draft.centered(@season, @selected, @draft.width)
  @news = news.expectation(@season, @selected)
}

pub fn App.post(edit self) {
  @season.post(@selected, @draft) catch refusal { return @refuse(refusal) }
  @news = news.posted(@selected, @draft, @season.now())
}

pub fn App.withdraw(edit self) {
  @season.withdraw(@selected) catch refusal { return @refuse(refusal) }
  @news = news.withdrawn(@selected)
}

// Changes the mark between the selected and compared springs to water, then heat, then nothing.
pub fn App.cycle_mark(edit self) {
  // That may move a forecast, but no window or draft goes with it.
  claim identical(@season.stands, old @season.stands) and @draft == old @draft

  link: Link? = match @season.marks.between(@selected, @compared) {
    none => :water
    some(:water) => :heat
    some(:heat) => none
  }

  @season.mark(@selected, @compared, link) catch refusal { return @refuse(refusal) }
  @news = news.marked(@selected, @compared, link)
}

fn App.refuse(edit self, refusal: Refusal) { @news = news.refused(refusal) }

// The next stop is one that's waiting in this minute, or else the clock has to skip ahead to it.
pub fn App.seek_next_stop(edit self) {
  claim identical(@season, old @season)
  claim if (old @stops).is_empty() {
    @pace is :skipping
  } else {
    @pace is :paused
      and @selected == (old @stops)[0].spring
      and @stops == (old @stops)[1..]
      and @news.text.starts_with(@selected.title)
  }

  if @go_to_waiting_stop() is some(stop) {
    @news = news.at_stop(@season, stop)
  } else {
    @pace = :skipping
  }
}

// Takes the first of the stops that remain, if any does, and chooses its geyser.
fn App.go_to_waiting_stop(edit self) -> Stop? {
  if @stops.is_empty() { return none }
  stop = @stops.remove(0)
  @select(stop.spring)

  // A last call is for checking the posted window, so that's shown as it is, however soon it opens.
  if stop.reason is :last_call and @season.stand(stop.spring).window is some(posted) {
    @draft = posted
  }

  stop
}

pub fn App.toggle_last_calls(edit self) {
  claim identical(@season, old @season)

  @last_calls.toggle()
  @news = news.last_calls_toggled(@last_calls.are_on)
}

pub fn App.toggle_pause(edit self) {
  @stops.clear()
  @pace = if @pace is :paused { :running } else { :paused }
}

// Returns the real time that a minute takes, or none if the clock is stopped. Skipping slows down
// for an eruption.
pub fn App.minute_length(self) -> Duration? {
  if @season.is_over() { return none }
  match @pace {
    :paused => none
    :running => 300ms
    :skipping => if @season.field.chambers.any(it => it.is_erupting) { 150ms } else { 30ms }
  }
}

pub fn App.pass_minute(edit self) {
  // Skipping never passes over a geyser that finishes erupting, and stops for it only once.
  claim if old @pace is :skipping and not @season.is_over() {
    every spring: Spring {
      if (old @season).field.chamber(spring).is_erupting
          and not @season.field.chamber(spring).is_erupting {
        @pace is :paused
          and ([@selected] + @stops.map(stop => stop.spring)).count(it => it == spring) == 1
      }
    }
  }

  // A geyser's last call stays spent until it erupts.
  claim every spring: Spring {
    if (old @last_calls).spent.has(spring) and not @season.field.chamber(spring).is_erupting {
      @last_calls.spent.has(spring)
    }
  }

  // Unless a geyser needs a new window, skipping stops for it only in the minute that spends its
  // call. So it does that at most once in a rest.
  claim if old @pace is :skipping and @pace is :paused {
    every spring in [@selected] + @stops.map(stop => stop.spring) {
      needs_window((old @season).field, @season, spring)
        or (@last_calls.spent.has(spring) and not (old @last_calls).spent.has(spring))
    }
  }

  // Last call or not, a window stays as it is until its geyser erupts or it runs out.
  claim every spring: Spring {
    starts = @season.field.chamber(spring).is_erupting
      and not (old @season).field.chamber(spring).is_erupting
    follows((old @season).stand(spring), @season.stand(spring), @season.now(), starts)
  }

  // Where it stops, the news is about that geyser.
  claim if old @pace is :skipping and @pace is :paused and not @season.is_over() {
    @news.text.starts_with(@selected.title)
  }

  before = copy @season.field
  @season.pass_minute()
  @draft = draft.with_notice(@draft, @season)
  calls = @last_calls.pass_minute(@season)
  due = stops.due(before, @season, calls)
  var stop: Stop? = none
  if @pace is :skipping and not due.is_empty() {
    (@pace, @stops) = (:paused, due)
    stop = @go_to_waiting_stop()
  }

  // There's one line of news. The season's end wins it over a stop, and a stop over whatever else
  // has happened in this minute. A quiet minute leaves it as it was.
  if @season.is_over() {
    @stops.clear()
    @page = :survey
    @news = news.season_over(@season)
  } else if stop is some(reached) {
    @news = news.at_stop(@season, reached)
  } else if news.of_this_minute(@season) is some(event) {
    @news = event
  }
}
