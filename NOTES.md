# Notes

## Open questions about the spec
None.

## Rules that must always hold
1. A geyser erupts when its chamber is full and boiling, and at no other time. Each minute of an eruption takes 7% of its water and heat, which it has to regain. So given the same supply afterward, a longer eruption leaves it longer to wait, and given the same thefts too, no shorter. In a real field those differ from wait to wait, which is meant to blur the rule: of two unequal eruptions at one geyser, the longer leaves the longer wait about 93 times in 100. One that's half as long again always does, unless the spring was robbed after the shorter.
2. Nothing that I post changes when a geyser erupts, or for how long.
3. The underground connections stay the same all season, and only connected springs steal from each other. A robbed spring loses just the store that it shares, and never gains by the theft.
4. Once my window has opened, it can't be moved, resized or taken down.
5. A narrower correct window never scores less than a wider one, at any geyser and whatever crowds they drew.
6. A window pays if the eruption starts inside it, only then, and only once.
7. The notebook shows what really happened.
8. My score and trust from windows depend only on which I posted and in which minutes, and not on how I moved the clock.
9. If I move time only with `n`, I'm brought to every geyser that finishes erupting before the season ends, once for each eruption, and the news there is about that geyser.
10. A cell of the intervals page shows `○`, `◐` or `●` only if that's true of every interval in it.
11. A forecast knows only what's been logged and what I've marked. It never gives away the real connections, or anything else underground.
12. Forecasts and last calls never post, move or take down a window.
13. `n` makes at most one last call in each rest.
14. A window has its `★` just if it has stood unchanged since at least 60 minutes before it opens.
15. A window earns no bonus unless it has its `★` and comes true, and never earns it twice.
16. The number shown beside a geyser's visitors is always how many are there, whole and in view.
17. `q` never ends a season that isn't over without my `y`.
18. The intervals page always either shades the draft or says that it's off to the right, and never both.

## Other rules
- The notebook has two days of records when the season opens, at 08:00 on day 1. A season lasts from 1 to 30 days, and the park never closes.
- An eruption lasts from 4 to 12 minutes, by how much steam was trapped. An interval runs from one start to the next.
- A dot on the intervals page counts the compared spring's eruptions that started in that interval, from its first minute up to the next interval's. Every interval is plotted. A cell whose dots are all of one kind shows that kind, and any other shows `*`. Two eruptions and three are the same kind.
- Where several other springs erupt in one column of the traces, the letter is the compared spring's, or else the westernmost's.
- The ground's supply of water, heat and steam changes every 45 minutes, by the seed alone. Water and heat each stay within 15% of that spring's usual supply, rounded down.
- A field has three connections, at least one of each kind. Each runs both ways, and no spring has two of one kind. In each minute of an eruption, a connected spring loses 1.75% of a full store of what they share, which the thief doesn't gain. A spring isn't robbed while it's erupting itself.
- A window is for the geyser's next eruption, and includes both of its end minutes. An eruption before it opens spoils it.
- A window needs 20 minutes' notice, whether it's new or changed. Until it opens, changing it or taking it down costs no points or trust, and its visitors stay while their patience lasts.
- Moving or resizing a posted window makes a new one, whose notice counts from that minute. So does posting it again after it was taken down or spoiled, even in the same minute. Posting the very window that's on the sign keeps its notice, and so does a refused post.
- A correct window with a `★` earns a bonus of 25, 15, 8, 5, 2 or 1, from the narrowest to the widest, but only as much of it as keeps its points within the next narrower prize, as rule 5 needs. That cuts it with more than 25, 17, 10, 8 or 5 visitors, from 10 minutes wide to 60. The bonus is part of the window's points wherever they're shown, and the draft's line leaves it out.
- Visitors arrive during the 45 minutes before a window opens, and each waits from 50 to 69 minutes. Those who see an eruption start leave when it's over. Any who come during it, for the next window, stay.
- The field has a figure for every four visitors, rounded up, but only as many as leave room for their number in that geyser's fifth of the boardwalk.
- Trust is the share of a full crowd that comes. It starts at 60%, gains 4 for a correct window and loses 8 for a wrong one, and stays between 20% and 100%. A wrong window costs no points.
- Nobody joins a crowd that already has its window's share, even if it gathered for an earlier window or when trust was higher.
- A window can be any distance ahead, but has to open before the season ends. One that's still undecided then counts for nothing.
- A window or draft that opens on a later day than the clock shows has that day before its times, in the board's status, the draft's line and the news of its posting. One that opens today, or opened yesterday, has just its times. News isn't reworded once it's shown, so it keeps its day past midnight.
- A status with both a two-digit day and a `★` starts a column early, in the gap after the timeline, so that all of it is in view.
- Choosing a geyser, posting, taking down, marking, turning pages, `f` and `l` neither lose nor add one of this minute's stops of `n`. Space drops the stops that remain, even if it's pressed again before a minute has passed, and so does the season's end.
- While the clock is moving, the news tells of the latest eruption to start or window to run out, and of the easternmost if there are several in a minute.
- A rest runs from the first minute after an eruption up to, but not including, the next one's first. An eruption under way counts as ending with this minute. A geyser's partners are the springs that are marked, now, as sharing with it.
- A rest's drain is 4 for each minute of the eruption before it, plus the larger of its water thefts and its heat thefts. Each minute of the rest in which a partner erupts, including this minute, is one theft by that partner.
- A geyser's estimate is the present rest's first minute, plus its drain so far times the total minutes of all its finished rests, divided by their total drain, and rounded down once.
- Its forecast is the estimate worked again, with thefts still to come added to their kind's total. A resting partner whose estimate is earlier, and not just equal, adds the average length of its finished eruptions, rounded down. An erupting partner adds whatever is left of that average, if anything.
- A centered draft opens half its width, rounded down, before the forecast, or as soon as notice allows if that's later. The suggested draft is a centered one of 20 minutes. A forecast that changes doesn't move the draft.
- The news says that a geyser "was" expected if its forecast is before this minute, and gives the day if that's later than today.
- `◆` has the color that its cell would have had, and `▲` and `│` win over it.
- A rest's last call is the first minute to arrive in which the geyser isn't erupting and its forecast is at most 30 minutes ahead, or past. So a mark that brings a forecast that close calls nobody until the next minute. A geyser that's resting and already that close as the season opens has none in that rest. One that's erupting then has its call in the rest that follows.
- A last call is spent without a stop if that geyser's window has opened, even in that minute, if the clock is running with Space, or if last calls are off. A geyser that has another stop in that minute gets only that one.
- At a last call, the draft is the geyser's posted window if it has one, even if that opens too soon for Enter to post it again.
- A last call's news gives the forecast as it stands when `n` reaches that stop, even if a mark made at an earlier stop of that minute has moved it.
- The survey can be changed until the season ends, and is scored then, but not if the player leaves early. A mark of the wrong kind is a wrong mark.
- The rank goes by points per day, and rises at 700, 1400, 2200 and 3200.
- The clock waits while the terminal is too small, or the player is being asked whether to quit. While it's too small, only `q`, its answers and Ctrl-C do anything in the game.
- Until the season is over, `q` asks the same question at any size, as far as that fits, and resizing neither answers it nor drops it. `y` leaves, `n` or Esc stays, and a second `q` does nothing. After the season, `q` quits at once. Ctrl-C never asks.
- At full size the question is at the foot of the screen, so that it hides none of the page.
