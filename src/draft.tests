// Moving and resizing the draft. Centering it is in forecast.tests.
import ./app { App }
import ./game { Game, left, right }

test "each key moves or resizes the draft by its own amount" {
  (key, minutes, width) = each(
    (left, -5, 20),
    (right, 5, 20),
    (",", -1, 20),
    (".", 1, 20),
    ("<", -30, 20),
    (">", 30, 20),
    ("-", 5, 10),
    ("+", -5, 30),
    ("=", -5, 30),
  )
  var game = Game.with_seed(1, days: 1)
  _ = game.press(">")
  before = game.app.draft.opens
  _ = game.press(key)
  expect game.app.draft.opens == before + minutes and game.app.draft.width.minutes == width
}

test "the draft can always be posted, however far back it's pushed" {
  var app = App.new(1, 1)
  app.move_draft(-10_000)
  app.resize_draft(1)
  app.pass_minute()
  app.post()
  expect app.season.stand(:abbot).window == Window { opens: app.season.now() + 20, width: :thirty }
}

test "the draft is resized around its middle, and stops at the narrowest" {
  var app = App.new(1, 1)
  app.draft = Window { opens: 4000, width: :twenty }
  for _ in 0..5 { app.resize_draft(-1) }
  expect app.draft == Window { opens: 4008, width: :five }
  app.resize_draft(2)
  expect app.draft == Window { opens: 4000, width: :twenty }
}

test "+ stops at the widest draft, and - comes back to the same window" {
  var game = Game.with_seed(80)
  widest = "Draft for Abbot: 08:40–09:40 (60 min), worth 4 and up to 6 in tips"
  expect game.press("+++").draft_line() == widest
  expect game.press("+").draft_line() == widest
  expect game.press("---").draft_line().starts_with("Draft for Abbot: 09:00–09:20 (20 min)")
}
