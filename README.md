# Next Eruption Expected At

A geyser watching game for the terminal. You're the warden of five geysers under the midnight sun. Post a window for each one's next eruption, draw a crowd, and work out which springs secretly share their water and heat.

    stet build
    tmp/main                     # a new field, for a season of two days
    tmp/main --seed 3 --days 1   # the same seed always gives the same field

It needs a UTF-8 terminal of at least 80 columns and 24 rows. Nothing is saved.

## Playing
A geyser erupts when its pool is at the brim and it reaches 100°. A long eruption drains it further, and so does an eruption of a spring that it's connected to.

The clock starts paused. Choose a geyser, and press `2` to see which intervals have followed eruptions as long as its last. Slide the yellow draft over those dots, and press Enter. If all of the draft is past the plot's right edge, the legend ends with `draft →`. When each geyser has a window, press `n`. A dot also says how often the compared spring erupted in that interval, and a `*` is a cell whose dots disagree about that. On page `3`, a dip in a trace gives a thief away.

| Key | What it does |
|-|-|
| ↑ ↓ | Choose a geyser |
| ← →, `,` `.`, `<` `>` | Move the draft by 5 minutes, by 1, or by 30 |
| `+` `-` | Make it wider or narrower |
| `f` | Center it on the geyser's forecast |
| Enter, `x` | Post it, or take the posted window down |
| `n` | Skip ahead to the next geyser whose eruption ends, whose window runs out or that has its last call |
| `l` | Turn last calls off or on |
| Space | Run or pause the clock |
| `1` `2` `3` `4` `?`, Tab | Show the field, the intervals, the traces, the survey or how to play |
| `c`, `m` | Choose the spring to compare with, and mark what the two share |
| `q` | Quit, which asks first until the season is over |

A `◆` on the board is that geyser's forecast, from the log and your marks alone. It goes by the length of the last eruption, and by how long the springs that you've marked as its partners have erupted since, or are about to. The suggested draft is centered on it, and `f` centers the draft again once the forecast has moved. NOTES.md has the arithmetic.

A forecast is a guess. Right marks help on the whole, but it allows for at most one more eruption of each partner, and a long rest has several. So early in a long rest it tends to be too soon, and it can be worse with right marks than with none. That's no reason to doubt your survey. The last call is the time to correct it.

Once between any two of a geyser's eruptions, `n` stops for its last call, when its forecast first comes within 30 minutes. That's your chance to correct its window. The call is spent without a stop if that window has opened, if you're running the clock with Space or if last calls are off, and it doesn't come again however the forecast moves.

When several geysers need you in one minute, `n` stops for each, from west to east, with no time passing. Running the clock with Space drops the stops that remain. At each stop, the news is about that geyser: the result of the window that has just run out or that its eruption decided, or else that it had none. A last call gives the forecast, and gives way to any other stop of that geyser's in that minute. A window that runs out in the very minute that its geyser starts to erupt gets just one stop, when that eruption ends, so that you know its length.

A window has to be posted at least 20 minutes before it opens, and shows its day if that's later than today. If the eruption starts inside it, it earns a prize, and a point from each visitor who's still there.

| Minutes wide | 5 | 10 | 20 | 30 | 45 | 60 |
|-|-|-|-|-|-|-|
| Prize | 100 | 60 | 35 | 20 | 10 | 4 |
| Most in tips | 50 | 40 | 25 | 15 | 10 | 6 |
| Bonus for a `★` | 25 | 15 | 8 | 5 | 2 | 1 |

A window that's posted at least 60 minutes before it opens has *good notice*, and a `★` on the board. If it comes true, it earns the bonus too. Moving it, resizing it or taking it down starts its notice afresh, but posting the very same window doesn't. The bonus never takes a window past the next narrower prize, so a big crowd leaves less of it, and a full one leaves none except at 5 minutes wide.

When the season ends, each right mark on your survey earns 200, and each wrong one costs 100.

## What's proved
The proofs cover the rules of the game and some parts of the interface. Three things are only tested, for every rule below: that the screen shows it truly, that each key does its own job and no other, and that the clock moves only when it should.

**Underground**
- A resting geyser erupts just when its chamber is full and boiling. An eruption lasts from 4 to 12 minutes, and each minute takes 7% of a full chamber's water and heat. A chamber regains no more than the ground supplies, which is within 15% of that spring's usual supply, rounded down.
- Given the same supply afterward and no thefts, a longer eruption leaves a longer wait. Given the same supply and the same thefts, it leaves no shorter a wait. How waits compare when those differ, as they do in play, is only tested.
- A resting spring is robbed just while one that it's connected to is erupting. It loses only the store that they share, by a fixed amount each minute. It never gains by a theft or is set off by one, and the thief gains nothing either.
- Each minute's field is worked out from the last minute's alone, and keeps its connections. Posting a window, taking one down or marking the survey doesn't touch it.

**Windows**
- A window that has opened stays as it is until the geyser erupts or the window runs out. Until it opens it can be taken down, or replaced by any window that gives enough notice and opens within the season.
- Posting a window or taking one down leaves the other geysers' windows alone, and costs no points, trust or visitors.
- A window pays just when the eruption starts inside it, and only once. It pays its prize, its tips and any bonus. Until the season ends, the score is just the sum of what the windows have paid.
- A window has good notice just if it has stood unchanged since at least 60 minutes before it opens.
- A window earns a bonus only if it has good notice and comes true, and only once. It then earns all of the bonus that fits within the next narrower prize.
- A narrower correct window scores at least as much as a wider one, whatever crowds they drew and whatever notice they gave.
- A mark changes only its own pair on the survey, and is accepted just until the season ends.

**The notebook and the visitors**
- In each minute of the season, the notebook logs just the springs that are erupting. It never splits an eruption in two, or changes an earlier minute. Recording a minute adds the true gauges to the traces, and an interval runs from one start to the next. That the two days before the season are all recorded is only tested.
- Visitors stop waiting just when their patience runs out or their geyser starts to erupt. Newcomers come only in the 45 minutes before a window opens, with 50 to 69 minutes of patience.
- Newcomers never take a crowd past the share that trust allows, but a crowd that's already there can be larger, as after a window is widened. That newcomers do come, and that they go by your present trust, are only tested.
- The rule for trust adds 4 or takes 8, within 20% and 100%. That it's applied once to each window is only tested.
- A thermometer reads 100° just when its chamber is boiling.

**Forecasts and last calls**
- Forecasts give away nothing underground: the same log, marks and time give the same five forecasts. Their arithmetic, and that the draft and the news use those same forecasts, are only tested.
- `f` keeps the draft's width, and centers it on the forecast unless it has to open later to give 20 minutes' notice.
- Choosing a geyser, centering the draft, marking, going to a stop and turning last calls off or on leave every window as it is. As a minute passes, last call or not, a window comes down only if its geyser erupts or it runs out.
- `n` makes at most one last call between two of a geyser's eruptions, since no key or forecast brings a spent call back. That `n` does stop when the forecast first comes within 30 minutes, and which geysers need a new window, are only tested.

**The interface**
- When a geyser finishes erupting while you're skipping ahead, and the season isn't over, the clock pauses and that geyser gets exactly one of that minute's stops. While a stop remains, `n` goes to the next one and changes nothing in the season. The news at a stop begins with that geyser's name.
- The game stays paused while a stop remains. Only `n`, Space and the passing of a minute change the stops.
- At any size of terminal, the game quits before the season is over only if `y` is pressed, apart from Ctrl-C and signals. That `q` asks, that `y` leaves just while it's asking, and that resizing keeps the question, are only tested.
- Every dot on the intervals page has its cell, which shows that dot's kind or else is mixed. A cell is mixed only if two of its dots differ. Working out each dot's kind and cell is only tested.

## What's only tested
- Waits in real fields. Each is as long as it takes to make up for the eruption and the thefts. An eruption that's half as long again as another leaves a longer wait, unless the spring was robbed after the other. In 40 opening notebooks, the longer of two eruptions leaves the longer wait 93 times in 100. No geyser goes quiet. That more trapped steam makes a longer eruption is tested by examples.
- That a field has three connections, with at least one of each kind.
- The amounts of the prizes, tips and bonuses, trust, and the final score with the survey. src/model.tests compares whole seasons with a plain model of the rules, minute by minute.
- What the screen says. The log, the dots, the traces, the pools, the steam, the numbers of visitors and the board's eruptions are compared with what the field really did. That the intervals page shades the draft or else points to it is tested with generated fields, drafts and sizes. The board's windows with their days and stars, the news, the report and the rank are tested by examples.
- The forecast. src/forecast.tests compares it with a plain model, with any marks and up to the end of a 30-day season. The suggested draft and the board's `◆` are compared with that model too.
- That `n` stops for windows that run out and for last calls, that it makes no needless stop, the order of its stops, and the rest of their news. src/stops.tests compares whole seasons with a plain model, which also checks that the stops change no score or trust.
- The keys, and that no key changes the field or a window that has opened.
- That reading the evidence pays. Five simple wardens play whole seasons in src/balance.tests. The one who posts each suggested draft does better with the right marks, over four fields together, though not in every field. In rests of 4 hours or more, the forecast with right marks is usually too soon at first, and nearer at the last call.

Indexes, arithmetic and the ranges of numbers are checked at run time wherever the compiler can't show that they're safe. The game isn't proved free of panics.

## The code
| Files in src/ | What they have |
|-|-|
| springs, chamber, plumbing, field | What happens underground, which knows nothing of the player |
| surroundings, waits | Proofs about thefts and waits, which aren't part of the built game |
| window, crowd, stand, survey, notebook, season | The rules of the game |
| forecast, last_calls | When each geyser is expected, and the warning that it's near |
| app, view, main | The interface's state, its keys, and starting it |
| scene, intervals, traces, section, guide, board, report | One part of the screen each |
| clock, surface, styles | What those parts share |
