// The page that explains the game.
import extra/tui { Frame }
import ./crowd { gathering_minutes }
import ./last_calls { warning_minutes }
import ./season { notice_minutes }
import ./stand { good_notice_minutes }
import ./styles

// There's room for the longest heading, with a margin before it and a gap after it.
const heading_columns = 11

const sections: List<(Text, List<Text>)> = [
  (
    "Watch",
    [
      "A geyser erupts when its pool is at the brim and it reaches 100°.",
      "Thick steam foretells a long eruption, which delays the next one.",
    ],
  ),
  (
    "Post",
    [
      "Say when each will next start, {notice_minutes}+ minutes ahead. Narrower pays more.",
      "Post {good_notice_minutes} minutes ahead and stand by it for a ★: a bonus if it's right.",
      "A big crowd can shrink the bonus to nothing. You can change a window",
      "only until it opens. Besides ←→, keys , . move it 1 minute, < > 30.",
    ],
  ),
  (
    "Visitors",
    [
      "They gather for {gathering_minutes} minutes before it opens, and tip if it's",
      "right. They wander off after an hour or so. Misses lose their trust.",
    ],
  ),
  (
    "Discover",
    [
      "Some springs steal water or heat from each other, which delays",
      "them. Look for dips in the traces, and mark them on the survey.",
    ],
  ),
  (
    "Forecast",
    [
      "◆ goes by the log and your marks, and f centers the draft on it.",
      "n stops {warning_minutes} minutes before it for a last call. l turns those off.",
    ],
  ),
]

pub fn draw(edit frame: Frame) {
  var row = 0
  for (heading, lines) in sections {
    frame.put(1, row, heading, styles.strong)
    for line in lines {
      frame.put(heading_columns, row, line, styles.plain)
      row += 1
    }
  }
}
