# Reviews

## 2027-01-09, at 1e38d2d

### What I tried
- I played 63 two-day and four 30-day seasons by about 59,000 random keys, at sizes from 80 by 24 to 400 by 100, beside a separate model of NOTES.md's rules that was given the field's eruptions. The clock, trust, score, windows, stars, drafts, stops and their news, forecasts and report all agreed.
- I opened every seed that a new game can pick, from 0 to 999,999. None panics, and each geyser has at least 8 eruptions in the notebook.
- I tried a draft 62 days ahead, a 9-hour interval on the plot, terminals from 0 by 0 to 1000 by 300, and seasons in which every window comes true.
- In the built game I tried every page, bad options, no terminal, Ctrl-C, `n` pressed several times over, and resizing while it asks whether to quit.

### Bugs
1. **At 80 columns, a crowd of 41 to 48 at Ember is shown as 4.** One of 49 or 50 has no number at all. Points aren't affected.
   - Input: run `tmp/main --seed 73` at 80 by 24. Press `l`, and then Enter and ↓ five times over. Press `n`, wait for the stop and press Enter, nine times over. Press `n`, which stops on Ember at 13:16, and then `-`, `-` and Enter, which posts 15:36–15:41. Press `n` and Enter three more times, and `n` once more. It's now 15:39, with trust at 96%.
   - Right answer: the field shows `44` beside Ember's visitors. That's how many are there, as the same minute shows at 100 columns, and README.md says that 80 columns are enough.
   - What it did: it showed `iiiiiiiiiii 4`. As the clock ran and visitors left, the number went from `4` to `40`. A 5-minute window at Ember draws such a crowd once trust is 84% or more.

### For the owner to decide
- **A `★` is usually worth nothing to a good warden, except at 5 minutes wide.** NOTES.md's open question is about this. With `--seed 80`, and every window posted as early as possible to open a minute before its eruption, 77 of the 86 starred windows earned no bonus, both at 10 minutes wide and at 20. How to play still says "a bonus if it's right", so a player who hasn't read README.md gives up correcting a window for nothing.
- **In a terminal that's too small, one `q` ends the season without asking.** NOTES.md says so, and the screen offers `q`, but not that the season will be lost. I narrowed the terminal to 79 columns in the middle of a season and pressed `q`: the game ended, with nothing saved and the survey unscored.
