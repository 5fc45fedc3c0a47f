# Notes

## Rules that must always hold
1. A geyser erupts when its chamber is full and boiling, and at no other time. Each minute of an eruption takes 7% of its water and heat, which it has to regain. So given the same supply afterward, a longer eruption leaves it longer to wait, and given the same thefts too, no shorter. In a real field those differ from wait to wait, which is meant to blur the rule: of two unequal eruptions at one geyser, the longer leaves the longer wait about 93 times in 100. One that's half as long again always does, unless the spring was robbed after the shorter.
2. Nothing that I post changes when a geyser erupts, or for how long.
3. The underground connections stay the same all season, and only connected springs steal from each other. A robbed spring loses just the store that it shares, and never gains by the theft.
4. Once my window has opened, it can't be moved, resized or taken down.
5. A narrower correct window never scores less than a wider one, at any geyser and whatever crowds they drew.
6. A window pays if the eruption starts inside it, only then, and only once.
7. A window has its `★` just if it has stood unchanged since at least 60 minutes before it opens. It earns no bonus unless it has its `★` and comes true, and never earns it twice.
8. My score and trust from windows depend only on which I posted and in which minutes, and not on how I moved the clock.
9. The notebook shows what really happened. So a cell of the intervals page shows `○`, `◐` or `●` only if that's true of every interval in it.
10. The intervals page always either shades the draft or says that it's off to the right, and never both.
11. The number shown beside a geyser's visitors is always how many are there, whole and in view.
12. A forecast knows only what's been logged and what I've marked. It never gives away the real connections, or anything else underground, and it never posts, moves or takes down a window.
13. If I move time only with `n`, I'm brought to every geyser that finishes erupting before the season ends, once for each eruption, and the news there is about that geyser.
14. `n` makes at most one last call in each rest, and a last call never posts, moves or takes down a window.
15. `q` never ends a season that isn't over without my `y`.

## Other rules
These are the rules that neither SPEC.md nor README.md gives.

### The field and the season
- The season opens at 08:00 on day 1. It lasts from 1 to 30 days, and the park never closes.
- The ground's supply of water, heat and steam changes every 45 minutes, by the seed alone.
- A connection runs both ways, and no spring has two of one kind. Each minute's theft is 1.75% of a full store, and a spring isn't robbed while it's erupting itself.
- The survey isn't scored if the player leaves early. A mark of the wrong kind is a wrong mark.
- The rank goes by points per day, and rises at 700, 1400, 2200 and 3200.

### Windows and visitors
- A window includes both of its end minutes, and an eruption before it opens spoils it. It can be any distance ahead, and counts for nothing if it's still undecided when the season ends.
- A window that's posted again after it was taken down or spoiled has only its new notice, even in the same minute, but a refused post leaves the notice of the window on the sign. From 10 minutes wide to 60, the bonus for a `★` is cut with more than 25, 17, 10, 8 or 5 visitors. It's part of the window's points wherever they're shown, but isn't in the draft's line.
- Trust starts at 60%. A wrong window costs trust, but no points.
- Visitors who see an eruption start leave when it's over. Any who come during it, for the next window, stay.

### The forecast
- A rest runs from the first minute after an eruption up to, but not including, the next one's first. An eruption under way counts as ending with this minute. A geyser's partners are the springs that are marked, now, as sharing with it.
- A rest's drain is 4 for each minute of the eruption before it, plus the larger of its water thefts and its heat thefts. Each minute of the rest in which a partner erupts, including this minute, is one theft by that partner.
- A geyser's estimate is the present rest's first minute, plus its drain so far times the total minutes of all its finished rests, divided by their total drain, and rounded down once.
- Its forecast is the estimate worked again, with thefts still to come added to their kind's total. A resting partner whose estimate is earlier, and not just equal, adds the average length of its finished eruptions, rounded down. An erupting partner adds whatever is left of that average, if anything.
- A centered draft opens half its width, rounded down, before the forecast, if notice allows. The suggested draft is a centered one of 20 minutes. A forecast that changes doesn't move the draft.

### Stops and the news
- A rest's last call is the first minute to arrive in which the geyser isn't erupting and its forecast is at most 30 minutes ahead, or past. So a mark that brings a forecast that close calls nobody until the next minute. A geyser that's resting and already that close as the season opens has no call in that rest, and one that's erupting then has its call in the rest that follows. A window that opens in the call's very minute spends it. At the stop, the draft is the geyser's posted window if it has one, even if that opens too soon for Enter to post it again. The news gives the forecast as it stands then, even if a mark made at an earlier stop of that minute has moved it.
- Space drops a minute's remaining stops even if it's pressed again before a minute has passed. The season's end drops them too.
- While the clock is moving, the news tells of the latest eruption to start or window to run out, and of the easternmost if there are several in a minute.
- The news says that a geyser "was" expected if its forecast is before this minute.

### The screen
- A window, draft or forecast has its day before its time just if that's later than the day on the clock. That holds in the board's status, the draft's line and the news, though news that's already shown keeps its day past midnight. A status with both a two-digit day and a `★` starts a column early, so that all of it is in view.
- On the board, `◆` has the color that its cell would have had, and `▲` and `│` win over it.
- Every interval is plotted on the intervals page. Its dot counts the compared spring's eruptions that started in that interval, from its first minute up to the next interval's. Two eruptions and three are the same kind of dot.
- Where several other springs erupt in one column of the traces, the letter is the compared spring's, or else the westernmost's.
- The field has a figure for every four visitors, rounded up, but only as many as leave room for their number in that geyser's fifth of the boardwalk.
- While the terminal is too small, the clock waits, and only `q`, its answers and Ctrl-C do anything in the game.
- `q` asks the same question at any size, as far as that fits, and the clock waits for the answer. At full size the question is at the foot of the screen, so that it hides none of the page. `n` or Esc stays, a second `q` does nothing, and resizing neither answers it nor drops it. Ctrl-C never asks.
