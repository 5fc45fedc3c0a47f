// How to play, and the hints that lead to it.
import ./game { Game }
import ./window { Width, points }

test "? explains the game" {
  var game = Game.with_seed(1, days: 1)
  expect game.screen().contains("Press ?") and game.press("?").contains("A geyser erupts when")
}

test "every line fits the smallest screen" {
  var frame = Frame.new((80, 12))
  draw(edit frame)
  for (_, lines) in sections { expect lines.all(line => frame.text().contains(line)) }
}

test "the hints and the guide explain the forecast and last calls on the smallest screen" {
  var game = Game.with_seed(1, days: 1)
  screen = game.press("?")
  [first, .., last_but_one, last] = screen.page() else panic("the page is too short")
  expect first.starts_with(" Watch") and last_but_one.starts_with(" Forecast  ◆")
  expect last.ends_with("for a last call. l turns those off.")
  expect screen.first_hints().contains("  f forecast  ")
    and screen.first_hints().ends_with("  l last calls")
}

test "How to play explains the star on the smallest screen" {
  var game = Game.with_seed(80)
  words = "Post 60 minutes ahead and stand by it for a ★: a bonus if it's right."
  expect game.press("?").contains(words)
}

test "How to play gives the reason for any star that's paid less than its bonus" {
  var game = Game.with_seed(80)
  expect game.press("?").contains("A big crowd can shrink the bonus to nothing.")
  for width in Width.all {
    gains = List.filled_by(100, crowd => points(width, crowd, true) - points(width, crowd, false))

    // Only a bigger crowd shrinks it, and a star never costs points.
    expect gains[0] == width.bonus and gains.reversed().is_sorted() and gains.all(gain => gain >= 0)
  }
}
