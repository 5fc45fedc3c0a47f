# Next Eruption Expected At

This is a geyser watching game for the terminal. You're the warden of five geysers under the midnight sun, and visitors want to know when each will erupt next. You tell them by posting a *window*, such as 09:00–09:20, and you score if the eruption starts inside it. A narrower window pays more. Some of the springs secretly share their water or heat, so part of the game is to find out which.

    stet build
    tmp/main                     # a new field, for a season of two days
    tmp/main --seed 3 --days 1   # the same seed always gives the same field

The game needs a UTF-8 terminal of at least 80 columns and 24 rows. Nothing is saved.

## What's on the screen
The *header* has the clock, your visitors' trust and your score. Below it is one of five *pages*, which begins as a view of the field. Below that is the *board*, with a timeline for each geyser, and then a line of *news*.

On the board, `▸` points to the chosen geyser, `│` is the present and `▲` is the start of an eruption. A `◆` is that geyser's *forecast*, which is the game's guess at its next eruption. The yellow `▒▒▒▒` is the *draft*, a window that you're still shaping and that nobody else sees. It begins centered on the forecast, and turns into `████` when you post it.

## A first game
Run `tmp/main --seed 80`. The clock is paused at 08:00, Abbot is chosen, and the line under the board begins "Draft for Abbot: 09:00–09:20". Press these keys, and wait after each `n` until the header says `paused`.

| Press | What happens | What the screen then says |
|-|-|-|
| `f` | You ask for Abbot's forecast. | Abbot is expected at 09:10. |
| Enter | You post the draft. | The sign at Abbot says: next eruption expected at 09:00–09:20. |
| `l` | You turn off the reminders, to keep this game short. | Last calls are off. |
| `n` | The clock skips to 08:45, when another geyser has finished erupting. | Bellows erupts, with no window posted. |
| `n` | A second one finished in that same minute. | Ember erupts, with no window posted. |
| `n` | The clock skips to 09:21, and your window has come true. | Abbot erupts on time, in front of 14 visitors! +57 |
| `q` | You ask to leave. | Leave in the middle of the season? |
| `y` | The game ends. | You left early, with 57 points. To play this field again, use --seed 80. |

Those 57 points are a prize of 35, a tip from each of 14 visitors and a bonus of 8 for posting an hour ahead. In a full game, you post a window for every geyser, press `n`, and post again wherever it stops.

## How to play
### Reading the evidence
A geyser erupts when its pool is at the brim and it reaches 100°. The more steam it has trapped, the longer it erupts. A long eruption drains it further and so delays the next, and so does an eruption of a spring that it's connected to. Every field has three connections, with at least one of water and one of heat.

Your notebook opens with two days of records, and keeps itself up to date. It holds the chosen geyser up against a second spring, the *compared* one, which you change with `c`.

- **Page `2` plots the intervals.** An *interval* runs from the start of one eruption to the start of the next. Each *dot* is a past eruption, in the row for its length and above the interval that followed. Its shape says how often the compared spring erupted in that interval, and a `*` is a cell whose dots disagree about that. The row with a `▸` is the length of the latest eruption, so its dots are the best guide to the next. The draft is shaded across the plot, and you can slide it over those dots. If all of it is past the right edge, the legend ends with `draft →`.
- **Page `3` has the traces** of the pool and the temperature. A dip while another spring is erupting gives a thief away.
- **Page `4` is your survey.** Press `m` to *mark* the chosen and compared springs as sharing water, heat or nothing. When the season ends, each right mark earns 200, and each wrong one costs 100.

### The forecast
The forecast comes from the notebook's log and your marks alone. It goes by the length of the last eruption, and by how long the springs that you've marked as that geyser's partners have erupted since, or are about to. The suggested draft is centered on it, and `f` centers the draft again once the forecast has moved. NOTES.md has the arithmetic.

A forecast is a guess. Right marks help on the whole, but it allows for at most one more eruption of each partner, and a long rest has several. So early in a long rest it tends to be too soon, and it can be worse with right marks than with none. That's no reason to doubt your survey. The time to correct it is the *last call*, a reminder that comes when the forecast is near.

### Posting and scoring
A window is for a geyser's next eruption, and has to be posted at least 20 minutes before it opens. Until it opens, you can replace it or take it down at no cost. If the eruption starts inside it, it earns a prize, and a tip of one point from each visitor who's still there.

| Minutes wide | 5 | 10 | 20 | 30 | 45 | 60 |
|-|-|-|-|-|-|-|
| Prize | 100 | 60 | 35 | 20 | 10 | 4 |
| Most in tips | 50 | 40 | 25 | 15 | 10 | 6 |
| Bonus for a `★` | 25 | 15 | 8 | 5 | 2 | 1 |

*Trust* is the share of a full crowd that comes. It rises with each correct window, and falls with each wrong one.

A window that's posted at least 60 minutes before it opens has *good notice*, and a `★` on the board. If it comes true, it earns the bonus too. Moving it, resizing it or taking it down starts its notice afresh, but posting the very same window doesn't. The bonus never takes a window past the next narrower prize, so a big crowd leaves less of it, and a full one leaves none except at 5 minutes wide.

### Moving the clock
Space runs the clock, and `n` skips ahead to the next *stop*. There's a stop when a geyser's eruption ends, and when its window runs out. The news then gives the result of that geyser's window, or says that it had none. A window that runs out in the very minute that its geyser starts to erupt gets just one stop, when the eruption ends, so that you know its length.

Once between any two of a geyser's eruptions, `n` also stops for its last call, when its forecast first comes within 30 minutes. The news gives the forecast, and that's your chance to correct the window. The call is spent without a stop if that window has opened, if you're running the clock with Space or if last calls are off. It also gives way to any other stop of that geyser's in that minute. A spent call doesn't come again, however the forecast moves.

When several geysers need you in one minute, `n` stops for each, from west to east, with no time passing. Running the clock with Space drops the stops that remain.

### The keys
| Key | What it does |
|-|-|
| ↑ ↓ | Choose a geyser |
| ← →, `,` `.`, `<` `>` | Move the draft by 5 minutes, by 1, or by 30 |
| `+` `-` | Make it wider or narrower |
| `f` | Center it on the geyser's forecast |
| Enter, `x` | Post it, or take the posted window down |
| `n` | Skip ahead to the next stop |
| `l` | Turn last calls off or on |
| Space | Run or pause the clock |
| `1` `2` `3` `4` `?`, Tab | Show the field, the intervals, the traces, the survey or how to play |
| `c`, `m` | Choose the spring to compare with, and mark what the two share |
| `q` | Quit, which asks for a `y` first until the season is over |

## What's proved
`stet prove` shows that these hold for every field and every way of playing, unless the game panics. They're about the game's state. That the screen shows it truly, and that each key does its own job, are only tested.

**Underground**
- A resting geyser erupts just when its chamber is full and boiling.
- An eruption lasts from 4 to 12 minutes, and each minute takes 7% of a full chamber's water and heat.
- A chamber regains no more water or heat than the ground supplies, which is within 15% of that spring's usual supply, rounded down.
- Given the same supply afterward and no thefts, a longer eruption leaves a longer wait. Given the same supply and the same thefts, it leaves no shorter a wait.
- A resting spring is robbed just while one that it's connected to is erupting. It loses only the store that they share, by a fixed amount each minute.
- A spring never gains by a theft or is set off by one, and the thief gains nothing either.
- Each minute's field is worked out from the last minute's alone, and keeps its connections. Posting a window, taking one down or marking the survey doesn't touch it.

**Windows and the survey**
- A window that has opened stays as it is until the geyser erupts or the window runs out.
- Until it opens, a window can be taken down, or replaced by any that gives enough notice and opens within the season. That leaves the other geysers' windows alone, and costs no points, trust or visitors.
- A window pays just when the eruption starts inside it, and only once. It pays its prize, its tips and any bonus. Until the season ends, the score is just the sum of what the windows have paid.
- A window has good notice just if it has stood unchanged since at least 60 minutes before it opens.
- A window earns a bonus only if it has good notice and comes true. It then earns all of the bonus that fits within the next narrower prize.
- A narrower correct window scores at least as much as a wider one, whatever crowds they drew and whatever notice they gave.
- A mark changes only its own pair on the survey, and is accepted just until the season ends.

**Visitors**
- Visitors stop waiting just when their patience runs out or their geyser starts to erupt.
- Newcomers come only in the 45 minutes before a window opens, with 50 to 69 minutes of patience.
- Newcomers never take a crowd past the share that a given trust allows. A crowd that's already there can be larger, as after a window is widened.
- The rule for trust adds 4 for a correct window and takes 8 for a wrong one, within 20% and 100%.

**The notebook**
- In each minute of the season, the notebook logs just the springs that are erupting. It never splits an eruption in two, or changes an earlier minute.
- Recording a minute adds the true gauges to the traces, and an interval runs from one start to the next.
- A thermometer reads 100° just when its chamber is boiling.
- Given the dots of the intervals page, each has its cell, which is of that dot's kind or else is mixed. A cell is mixed only if two of its dots differ.

**Forecasts**
- Forecasts give away nothing underground: the same log, marks and time give the same five forecasts.
- Centering the draft keeps its width, and puts it on the forecast unless it has to open later to give 20 minutes' notice.
- Choosing a geyser, centering the draft, marking, going to a stop and turning last calls off or on leave every window as it is. As a minute passes, last call or not, a window comes down only if its geyser erupts or it runs out.

**Stops and quitting**
- When a geyser finishes erupting while you're skipping ahead, and the season isn't over, the clock pauses and that geyser gets exactly one of that minute's stops.
- The game stays paused while a stop remains. Going to that stop changes nothing in the season, and the news there begins with that geyser's name.
- Only going to a stop, running or pausing the clock, and the passing of a minute change the stops.
- Skipping makes at most one last call between two of a geyser's eruptions, since no key or forecast brings a spent call back.
- At any size of terminal, the game quits before the season is over only if `y` is pressed, apart from Ctrl-C and signals.

## What's only tested
`stet test --scripts` tries these on examples and on generated games, so a case that it never tried could still be wrong. The game isn't proved free of panics either. Indexes, arithmetic and the ranges of numbers are checked at run time wherever the compiler can't show that they're safe.

**The screen, the keys and the clock**
- The screen shows the game truly. The log, the dots, the traces, the pools, the steam, the numbers of visitors and the board's eruptions are compared with what the field really did. That includes working out each dot's kind and cell.
- The intervals page shades the draft or else points to it. That's tried with generated fields, drafts and sizes.
- The board's windows with their days and stars, the news, the report, the rank and the first game above are tried by examples.
- Each key does its own job and no other, and none changes the field or a window that has opened.
- The clock moves only when it should.
- `q` asks first, `y` leaves just while it's asking, and resizing keeps the question.

**Underground and the notebook**
- In a real field, the supply and the thefts differ from wait to wait. Each wait is as long as it takes to make up for the eruption and the thefts, and no geyser goes quiet.
- An eruption that's half as long again as another leaves a longer wait, unless the spring was robbed after the other. In 40 opening notebooks, the longer of two eruptions leaves the longer wait 93 times in 100.
- More trapped steam makes a longer eruption.
- A field has three connections, with at least one of each kind.
- The two days before the season are all in the notebook.

**Scores and visitors**
- The notice that a window needs, the amounts of the prizes, tips and bonuses, and the final score with the survey are as given above. Trust changes once for each window. src/model.tests compares whole seasons with a plain model of those rules, minute by minute.
- Newcomers do come, and they go by your present trust.

**Forecasts and stops**
- The forecast's arithmetic agrees with a plain model, with any marks and up to the end of a 30-day season. The suggested draft and the board's `◆` are compared with that model too, and the forecast in the news is tried by examples.
- `n` stops for windows that run out and for last calls, makes no needless stop, takes its stops in order and gives the right news at each. src/stops.tests compares whole seasons with a plain model, which also checks that the stops change no score or trust.
- Reading the evidence pays, for five simple wardens who play whole seasons in src/balance.tests. The one who posts each suggested draft does better with the right marks, over four fields together, though not in every field.
- In rests of 4 hours or more, the forecast with right marks is usually too soon at first, and nearer at the last call.

## The code
| .stet files in src/ | What they have |
|-|-|
| springs, chamber, plumbing, field | What happens underground, which knows nothing of the player |
| surroundings, waits | Proofs about thefts and waits, which aren't part of the built game |
| window, crowd, stand, survey, notebook, season | The rules of the game |
| forecast, last_calls | When each geyser is expected, and the reminder that it's near |
| app | The interface's state, and what the player can do to it |
| draft, stops, news | How the draft is edited, where skipping stops, and the words of the news |
| view, main | The screen's layout and its keys, and starting the game |
| scene, intervals, traces, section, guide | One page each: the field, the intervals, the traces, the survey and how to play |
| board, report | The board, and the report that takes its place after the season |
| clock, surface, styles, name_column | What the parts of the screen share: times, gauges, styles and the springs' names |

A module's tests are in the .tests file of the same name, or at its own foot if they're few. These are the other files of tests.

| .tests files in src/ | What they have |
|-|-|
| game, game_time, screen | The way that tests play a game by its keys, move its clock and read its screen |
| history | What really happened in a field, to hold the notebook and the screen up against |
| notice, quitting, boardwalk | The tests of the `★`, of leaving and of the numbers of visitors |
| model, plain_forecast | Plain models of a season and of the forecast |
| balance, first_game | Whole seasons played by simple wardens, and the first game above |

The spec functions and the plain models look like copies of the code that they check. They're kept apart on purpose, with their own numbers, so that one slip can't change both. test/run.stet plays a few keys in the built game.
