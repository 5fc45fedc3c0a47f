# Next Eruption Expected At

A geyser watching game for the terminal. You're the warden of five geysers under the midnight sun. Post a window for each one's next eruption, draw a crowd, and work out which springs secretly share their water and heat.

    stet build
    tmp/main                     # a new field, for a season of two days
    tmp/main --seed 3 --days 1   # the same seed always gives the same field

It needs a UTF-8 terminal of at least 80 columns and 24 rows. Nothing is saved.

## Playing
A geyser erupts when its pool is at the brim and it reaches 100°. A long eruption drains it further, and so does an eruption of a spring that it's connected to.

The clock starts paused. Choose a geyser, and press `2` to see which intervals have followed eruptions as long as its last. Slide the yellow draft over those dots, and press Enter. When each geyser has a window, press `n`. On page `3`, a dip in a trace gives a thief away.

| Key | What it does |
|-|-|
| ↑ ↓ | Choose a geyser |
| ← →, `,` `.`, `<` `>` | Move the draft by 5 minutes, by 1, or by 30 |
| `+` `-` | Make it wider or narrower |
| Enter, `x` | Post it, or take the posted window down |
| `n` | Skip ahead until an eruption ends or a window runs out |
| Space | Run or pause the clock |
| `1` `2` `3` `4` `?`, Tab | Show the field, the intervals, the traces, the survey or how to play |
| `c`, `m` | Choose the spring to compare with, and mark what the two share |
| `q` | Quit |

A window has to be posted at least 20 minutes before it opens. If the eruption starts inside it, it earns a prize, and a point from each visitor who's still there.

| Minutes wide | 5 | 10 | 20 | 30 | 45 | 60 |
|-|-|-|-|-|-|-|
| Prize | 100 | 60 | 35 | 20 | 10 | 4 |
| Most in tips | 50 | 40 | 25 | 15 | 10 | 6 |

When the season ends, each right mark on your survey earns 200, and each wrong one costs 100.

## What's proved
- A resting geyser erupts just when its chamber is full and boiling. Each minute of an eruption spends water and heat, and a chamber regains no more than the ground supplies.
- Each minute's field is worked out from the last minute's alone. Posting a window, taking one down or marking the survey doesn't touch it.
- The connections never change during a season, and a spring isn't robbed unless one that it's connected to is erupting.
- A window that has opened stays as it is until the geyser erupts or the window runs out. Until it opens it can be taken down, or replaced by any that gives enough notice and opens within the season.
- A window pays just when the eruption starts inside it, and only once.
- A narrower correct window scores at least as much as a wider one, whatever crowds they drew.

## What's only tested
- That a longer eruption is followed by a longer wait, how much a theft takes, and that no geyser goes quiet.
- The notebook, the crowds, trust, the survey's score and the total.
- The screen and the keys.
- That reading the evidence pays. Three simple wardens play whole seasons in src/balance.tests.

## The code
| Files in src/ | What they have |
|-|-|
| springs, chamber, plumbing, field | What happens underground, which knows nothing of the player |
| window, crowd, stand, survey, notebook, season | The rules of the game |
| app, view, main | The interface's state, its keys, and starting it |
| scene, intervals, traces, section, guide, board, report | One part of the screen each |
| clock, surface, styles | What those parts share |
