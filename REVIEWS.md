# Reviews

## 2027-01-09, at 1e38d2d

### What I tried
- I played 63 two-day and four 30-day seasons by about 59,000 random keys, at sizes from 80 by 24 to 400 by 100, beside a separate model of NOTES.md's rules that was given the field's eruptions. The clock, trust, score, windows, stars, drafts, stops and their news, forecasts and report all agreed.
- I opened every seed that a new game can pick, from 0 to 999,999. None panics, and each geyser has at least 8 eruptions in the notebook.
- I tried a draft 62 days ahead, a 9-hour interval on the plot, terminals from 0 by 0 to 1000 by 300, and seasons in which every window comes true.
- In the built game I tried every page, bad options, no terminal, Ctrl-C, `n` pressed several times over, and resizing while it asks whether to quit.

### Bugs
1. **At 80 columns, a crowd of 41 to 48 at Ember is shown as 4.** One of 49 or 50 has no number at all. Points aren't affected.
   - Input: run `tmp/main --seed 73` at 80 by 24. Press `l`, and then Enter and ↓ five times over. Press `n`, wait for the stop and press Enter, nine times over. Press `n`, which stops on Ember at 13:16, and then `-`, `-` and Enter, which posts 15:36–15:41. Press `n` and Enter three more times, and `n` once more. It's now 15:39, with trust at 96%.
   - Right answer: the field shows `44` beside Ember's visitors. That's how many are there, as the same minute shows at 100 columns, and README.md says that 80 columns are enough.
   - What it did: it showed `iiiiiiiiiii 4`. As the clock ran and visitors left, the number went from `4` to `40`. A 5-minute window at Ember draws such a crowd once trust is 84% or more.

### For the owner to decide
- **A `★` is usually worth nothing to a good warden, except at 5 minutes wide.** NOTES.md's open question is about this. With `--seed 80`, and every window posted as early as possible to open a minute before its eruption, 77 of the 86 starred windows earned no bonus, both at 10 minutes wide and at 20. How to play still says "a bonus if it's right", so a player who hasn't read README.md gives up correcting a window for nothing.
- **In a terminal that's too small, one `q` ends the season without asking.** NOTES.md says so, and the screen offers `q`, but not that the season will be lost. I narrowed the terminal to 79 columns in the middle of a season and pressed `q`: the game ended, with nothing saved and the survey unscored.

## 2027-01-09, second review, at d33e019

### What I tried
- I compared 5,446 intervals and traces pages with what the field really did, over 40 seasons, at sizes from 80 by 24 to about 420 by 70. The dots, hour marks, log, bars and letters all agreed.
- I compared the forecasts with the real eruptions in 28,255 rests, over seeds 0 to 299, with no marks and with the right ones.
- In the built game I played three seasons to the end, with no marks, right ones and wrong ones. The survey, report and score add up. I pressed Enter, `x`, `m`, `l` and `q` repeatedly, and undid a move and a resize.
- I tried Ctrl-Z and `fg` with the clock running, four signals, closing the terminal, pasted text, the mouse, stray bytes, other encodings of keys, `NO_COLOR`, other values of `TERM`, and the largest seed. No minute passes while it's suspended, and the terminal is put back after a signal.
- In a scratch copy that starts on day 30 with every pair marked, the clock keeps its pace, a key takes under 6 ms at 400 by 100, and it uses under 10 MB.

### Bugs
I found no new one. The code hasn't changed since the review above, so its bug at Ember is still open.

### For the owner to decide
- **Before a long rest, right marks make the suggested draft worse.** It's the arithmetic that you asked for, and it does help overall, but README.md says only that "right marks make it better". The forecast allows for one more eruption of each partner, and a long rest has several.
  - For rests of 4 hours or more, the draft that's suggested as the eruption ends comes true 36 times in 100 with no marks, and under 5 with the right ones, when the forecast is 55 minutes early on average. Over all rests, right marks raise it from 53 to 61, and to 81 if the draft is centered again at the last call.
  - With `--seed 279`, press `l`, and mark the truth: heat for Abbot and Bellows, and water for Abbot and Dervish and for Bellows and Cauldron. At the stop at 12:33, Abbot's draft is 15:47–16:07, and it erupts at 16:39. With no marks, the draft is 16:38–16:58.
  - Posting the suggested draft for each geyser at 08:00, and at every stop, ends that season on 3,551 with a perfect survey, and on 3,955 with a blank one. Played that way, right marks earn less from windows in 16 of the 300 fields.
- **Now and then the suggested draft is missing from the intervals page.** The plot reaches only a little past the longest interval so far, and nothing says that the draft is beyond it. With `--seed 67` at 80 by 24, press `l` and `2`, and then `n` until the stop on Abbot at 09:11. The draft is 12:21–12:41, and the plot has no `░`. That was so in 22 of the 28,255 rests, with no marks. The board still shows the draft.
