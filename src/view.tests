import ./game { Game, down, left, right, up }
import ./game_time { Clocked, at }
import ./history { next_start }
import ./screen { Screen }
import ./springs { Spring }
import ./window { Width, Window }

// The rows of the intervals page.
const first_plot_row = 1
const axis_row = 10
const legend_row = 11

test "keys choose a geyser, shape a window, post it and take it down" {
  var game = Game.with_seed(1, days: 1)
  _ = game.press(down)
  suggested = game.app.draft.opens
  screen = game.press(">{right}..,-\r")
  posted = game.app.season.stand(:bellows).window else panic("nothing was posted")
  expect posted.opens == suggested + 30 + 5 + 1 + 5 and posted.width is :ten
  span = clock.span(posted, game.app.season.now())
  expect screen.contains("Posted for Bellows: {span} (10 min), worth 60")
  expect screen.geyser(:bellows).starts_with("▸Bellows") and screen.geyser(:bellows).count("█") == 2
  expect game.press("x").contains("The sign at Bellows is blank.")
  expect game.app.season.stand(:bellows).window is none
}

test "each key moves or resizes the draft by its own amount" {
  (key, minutes, width) = each(
    (left, -5, 20),
    (right, 5, 20),
    (",", -1, 20),
    (".", 1, 20),
    ("<", -30, 20),
    (">", 30, 20),
    ("-", 5, 10),
    ("+", -5, 30),
    ("=", -5, 30),
  )
  var game = Game.with_seed(1, days: 1)
  _ = game.press(">")
  before = game.app.draft.opens
  _ = game.press(key)
  expect game.app.draft.opens == before + minutes and game.app.draft.width.minutes == width
}

test "the arrows go round the geysers, and bring back a posted window as the draft" {
  var game = Game.with_seed(1, days: 1)
  _ = game.press(">>-\r")
  posted = game.app.draft
  expect game.press(up).contains("Draft for Ember")
  expect game.press(down).contains("Posted for Abbot") and game.app.draft == posted
}

test "the header shows the trust and the score" {
  var game = Game.with_seed(3, days: 1)
  expect game.screen().header().ends_with("Trust 60%  Score 0")
  game.app.draft = Window { opens: next_start(game.app.season, :abbot), width: :five }
  game.app.post()
  while game.app.season.stand(:abbot).window is not none { game.app.pass_minute() }
  expect game.screen().header().ends_with("Trust 64%  Score 155")
}

test "holding Enter while the clock runs draws no more visitors than trust allows" {
  var game = Game.with_seed(3, days: 1)
  _ = game.press("--<<<<<<< ")

  // The draft keeps 20 minutes ahead of the clock, so each Enter puts the window off by a minute.
  for _ in 0..45 {
    _ = game.press("\r")
    game.wait(1, 300ms)
  }

  expect game.screen().contains("Day 1 08:45") and game.screen().contains("Trust 60%")
  expect game.app.season.stand(:abbot).crowd.size() == 30
}

test "x takes down the chosen geyser's window, and no other" {
  var game = Game.with_seed(1, days: 1)
  game.post_all_suggestions()
  chosen = each(0..5)
  expected =
    [0, 1, 2, 3, 4].map(at => if at == chosen { none } else { game.app.season.stands[at].window })
  expect expected.count(window => window is not none) == 4
  _ = game.press("{down.repeat(chosen)}x")
  expect game.app.season.stands.map(stand => stand.window) == expected
}

test "the board scrolls to follow a draft that's far ahead" {
  var game = Game.with_seed(1, days: 1)
  row = game.press(">".repeat(20)).geyser(:abbot)
  expect row.starts_with("▸Abbot") and row.contains("▒▒▒▒")
}

test "a window that opens tomorrow has its day in the draft's line, the status and the news" {
  var game = Game.with_seed(11)
  worth = "(20 min), worth 35 and up to 25 in tips"
  expect game.press("{">".repeat(30)}...").draft_line() == "Draft for Abbot: 23:55–00:15 {worth}"
  expect game.press(right.repeat(2)).draft_line() == "Draft for Abbot: Day 2 00:05–00:25 {worth}"
  screen = game.press("\r")
  expect screen.draft_line() == "Posted for Abbot: Day 2 00:05–00:25 {worth}"
  expect screen.geyser(:abbot).starts_with("▸Abbot")
    and screen.geyser(:abbot).ends_with(" Day 2 00:05–00:25 ★")
  expect screen.news() == "The sign at Abbot says: next eruption expected at Day 2 00:05–00:25."
}

test "the last day of the longest season fits the smallest screen, with the longest name" {
  var game = Game.with_seed(11, days: 30)
  width = each(Width.all)
  game.app.select(:cauldron)
  game.app.draft = Window { opens: game.app.season.last_minute - 60, width }
  screen = game.press("\r")
  span = "Day 31 07:00–{clock.time_of_day(7 * 60 + width.minutes)}"
  expect screen.geyser(:cauldron).ends_with("{span} ★") and screen.news().ends_with("{span}.")
  expect screen.draft_line().starts_with("Posted for Cauldron: {span}")
    and screen.draft_line().ends_with(" in tips")
}

test "the clock runs only after Space, and stops again" {
  var game = Game.with_seed(1, days: 1)
  game.wait(10, 300ms)
  expect game.press(" ").contains("Day 1 08:00")
  game.wait(10, 300ms)
  expect game.press(" ").contains("Day 1 08:10")
  game.wait(10, 300ms)
  expect game.screen().contains("Day 1 08:10")
}

test "the game waits while the terminal is too small" {
  var game = Game.with_seed(1, days: 1)
  _ = game.press(" ")
  game.session.resize(each((79, 24), (80, 23)))
  expect game.screen().contains("needs 80 columns")
  game.wait(10, 300ms)
  game.session.resize((80, 24))
  expect game.screen().contains("Day 1 08:00")
}

test "each page has its own key, and Tab goes round them in order" {
  pages = [
    ("2", "eruption length, and the interval"),
    ("3", "the last six hours"),
    ("4", "What you think is down there"),
    ("?", "A geyser erupts when"),
    ("1", "▟█"),
  ]
  var game = Game.with_seed(1, days: 1)
  uses_tab = each(true, false)
  for (key, words) in pages {
    expect game.press(if uses_tab { "\t" } else { key }).contains(words)
  }
}

test "a digit or Tab turns to the intervals, and c compares with the next spring" {
  var game = Game.with_seed(1, days: 1)
  expect game.press(each("2", "\t")).contains("Meanwhile Bellows erupted")
  expect game.press("c").contains("Meanwhile Cauldron erupted")
  expect game.press("ccc").contains("Meanwhile Bellows erupted")
}

test "the whole legend of the intervals fits the smallest screen, with any spring's name" {
  var game = Game.with_seed(1, days: 1)
  spring = each(Spring.all)
  (game.app.selected, game.app.compared) = (spring.shifted(1), spring)
  key = "○ never  ◐ once  ● more  * mixed  ━ waited  ░ draft"
  expect game.press("2").page()[legend_row] == " Meanwhile {spring.title} erupted: {key}"
}

test "m marks water, then heat, then nothing, and the survey draws only the player's marks" {
  var game = Game.with_seed(1, days: 1)
  expect game.press("4").text.count("●") == 2
  expect game.press("m").contains("●≈≈≈≈≈≈≈≈●")
  expect game.press("m").contains("●━━━━━━━━●")
  expect game.press("m").contains("Abbot and Bellows: nothing")
}

test "the survey shows the real connections once the season is over" {
  var game = Game.with_seed(1, days: 1)
  game.app.run_to_end()
  screen = game.screen()
  expect screen.contains("What was really down there")
  expect screen.text.count("water    nothing") + screen.text.count("heat     nothing") == 3
}

test "the survey's result says of each pair what was there, what was marked and what that earned" {
  var game = Game.with_seed(3, days: 1)
  _ = game.press("mmccm")
  game.app.run_to_end()
  expect game.screen().contains("A–B   nothing  heat      -100")
  expect game.screen().contains("A–D   water    water      200")
  expect game.screen().contains("B–C   heat     nothing      0")
  expect game.screen().contains("     │        ●━━━━━━━━●        │        │ ")
  expect game.screen().contains("     ●≈≈≈≈≈≈≈≈≈≈≈≈≈≈≈≈≈≈≈≈≈≈≈≈≈≈●        │")
  expect game.screen().contains("     │        ●≈≈≈≈≈≈≈≈≈≈≈≈≈≈≈≈≈≈≈≈≈≈≈≈≈≈●")
}

test "the report adds up the windows and the survey, and q then quits at once" {
  var game = Game.with_seed(1, days: 1)
  _ = game.press("m{down}{down}{down}++++{"<".repeat(9)}\r")
  game.app.run_to_end()
  screen = game.screen()
  expect screen.contains("Dervish       6 points   1 of 1 window came true, for 2 visitors")
  expect screen.contains("Survey      200 points")
  expect screen.contains("The season is over, with 206 points. Your rank: Summer volunteer.")
  _ = game.press("q")
  expect game.session.has_quit()
}

test "leaving in mid-season asks first, and the clock waits for the answer" {
  var game = Game.with_seed(1, days: 1)
  expect game.press(" q").contains("Leave in the middle of the season?")
  game.wait(10, 300ms)
  expect game.press(each("n", "\x1b")).contains("Day 1 08:00  running")
  expect not game.session.has_quit()
  _ = game.press("qy")
  expect game.session.has_quit()
}

test "? explains the game" {
  var game = Game.with_seed(1, days: 1)
  expect game.screen().contains("Press ?") and game.press("?").contains("A geyser erupts when")
}

test "the hints and the guide explain the forecast and last calls on the smallest screen" {
  var game = Game.with_seed(1, days: 1)
  screen = game.press("?")
  [first, .., last_but_one, last] = screen.page() else panic("the page is too short")
  expect first.starts_with(" Watch") and last_but_one.starts_with(" Forecast  ◆")
  expect last.ends_with("for a last call. l turns those off.")
  expect screen.first_hints().contains("  f forecast  ")
    and screen.first_hints().ends_with("  l last calls")
}

type Step = key(u8) | wait(u8) | resize(u8, u8)

test "no keys, at any size of screen, change the geysers or a window that has opened" (
  seed: u32,
  steps: List<Step>,
) {
  var game = Game.with_seed(seed, days: 1)
  var unwatched = copy game.app.season.field
  for step in steps.first_items(30) {
    before = copy game.app.season
    match step {
      :key(choice) => {
        events = game.session.active_events()
        game.session.send_event(events[choice % events.size])
      }
      :wait(minutes) => for _ in 0..minutes {
        if not game.app.season.is_over() { game.app.pass_minute() }
      }
      :resize(columns, rows) => game.session.resize((70 + Int(columns), 20 + Int(rows) / 4))
    }

    _ = game.screen()
    while unwatched.now < game.app.season.now() { unwatched = unwatched.next() }
    expect game.app.season.field == unwatched
    for at, stand in before.stands {
      expect step is :wait(_)
        or not stand.is_locked(before.now())
        or game.app.season.stands[at] == stand
    }
  }
}

test "every page can be drawn all season, wherever the draft is" {
  var game = Game.with_seed(1, days: 1)
  game.session.resize(each((80, 24), (133, 41), (500, 30)))
  for round in 0..24 {
    game.app.run_for(60)
    game.app.select(game.app.selected.shifted(1))
    game.app.move_draft([-10_000, 0, 10_000][round % 3])
    game.app.post()
    for page in Page.all { expect game.press("{page.key}").contains(game.app.news.text) }
  }
}

test "the longest season can be played to its end" {
  var game = Game.with_seed(5, days: 30)
  while not game.app.season.is_over() {
    if game.app.season.stand(:abbot).window is none { game.app.post() }
    game.app.pass_minute()
  }

  for page in Page.all { expect game.press("{page.key}").contains("Day 31 08:00") }
}

fn draft_span(game: Game) -> Text { clock.span(game.app.draft, game.app.season.now()) }

test "the suggested draft is around the forecast, and f brings a draft back to it" {
  var game = Game.with_seed(3)
  expect game.press(down).contains("Draft for Bellows: 08:27–08:47")
  expect game.press("f").news() == "Bellows is expected at 08:37."
  expect game.press("--{right}f").contains("Draft for Bellows: 08:35–08:40")
  expect game.press(down).contains("Draft for Cauldron: 08:20–08:40")
  for words in [
    "Cauldron is expected at 08:25.",
    "Dervish is expected at 08:56.",
    "Ember is expected at 11:04.",
    "Abbot is expected at 10:46.",
  ] {
    expect game.press("f{down}").news() == words
  }
}

test "marks change the forecast, but the draft waits for f" {
  (marking, time, span) = each(
    ("cmmccm", "08:52", "08:42–09:02"),
    ("cmccm", "09:00", "08:50–09:10"),
    ("ccmm", "08:35", "08:25–08:45"),
  )
  var game = Game.with_seed(3)
  _ = game.press("{down}{marking}")
  expect draft_span(game) == "08:27–08:47"
  expect game.press("f").news() == "Bellows is expected at {time}."
  expect draft_span(game) == span
}

test "a geyser was expected once its forecast has passed, and not in that very minute" {
  var game = Game.with_seed(11)
  expect game.press("{down}{down}f").news() == "Cauldron was expected at 07:34."
  expect draft_span(game) == "08:20–08:40"
  game.app.run_for(48)
  expect game.press("{up}f").news() == "Bellows is expected at 08:48."
  game.app.pass_minute()
  expect game.press("f").news() == "Bellows was expected at 08:48."
}

test "a forecast for tomorrow has its day" {
  var game = Game.with_seed(11)
  game.skip_to(at(22, 28), :cauldron)
  expect game.screen().contains("Draft for Cauldron: Day 2 03:48–04:08")
  expect game.press("f").news() == "Cauldron is expected at Day 2 03:58."
}

test "right marks make a long rest's first draft too soon, and its last call corrects that" {
  var unmarked = Game.without_last_calls(279), game = Game.without_last_calls(279)
  unmarked.skip_to(at(12, 33), :abbot)
  expect draft_span(unmarked) == "16:38–16:58"

  _ = game.press("mmccm{down}cccm")
  expect game.app.season.marks == game.app.season.field.plumbing
  game.skip_to(at(12, 33), :abbot)
  expect draft_span(game) == "15:47–16:07"

  _ = game.press("l")
  game.skip_to(at(16, 19), :abbot)
  expect game.app.news.text.ends_with("Last call!") and draft_span(game) == "16:39–16:59"
  expect clock.time_of_day(next_start(game.app.season, :abbot)) == "16:39"
}

// Returns the columns of the intervals page's plot that are shaded.
fn shaded_columns(screen: Screen) -> List<Int> {
  rows = screen.page()[first_plot_row..axis_row].map(line => line.pad_end(80).char_list())
  List.filled_by(80, column => column).filter(column => rows.any(row => row[column] == '░'))
}

test "the legend points to a draft that's past the plot's edge, until it comes into view" {
  var game = Game.without_last_calls(67)
  _ = game.press("2")
  game.skip_to(at(9, 11), :abbot)
  expect draft_span(game) == "12:21–12:41" and shaded_columns(game.screen()).is_empty()
  expect game.screen().page()[legend_row].ends_with("━ waited  draft →")

  legend = " Meanwhile Cauldron erupted: ○ never  ◐ once  ● more  * mixed  ━ waited  "
  expect game.press("cc").page()[legend_row] == "{legend}draft →"
  expect game.press(",,,,,").page()[legend_row] == "{legend}draft →"
  expect shaded_columns(game.screen()).is_empty()
  expect game.press(",").page()[legend_row] == "{legend}░ draft"
  expect draft_span(game) == "12:15–12:35" and shaded_columns(game.screen()) == [57]
}
