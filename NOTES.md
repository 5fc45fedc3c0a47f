# Notes

## Open questions about the spec
- **Does a narrower window have to beat a wider one even when the wider one drew a better crowd?** I took "always" at its word: it does, at any geyser, at any time and with any crowds. So tips are capped for each width.
- **Is discovering the connections scored?** The spec only says that the player discovers them. Here the player marks them on a survey, which is scored when the season ends.
- **Can a window be changed before it opens?** The spec only forbids it afterward, so it can be moved, resized or taken down.

## Rules that must always hold
1. A geyser erupts when its chamber is full and boiling, and at no other time. A longer eruption leaves it longer to wait.
2. Nothing that I post changes when a geyser erupts, or for how long.
3. The underground connections stay the same all season, and only connected springs steal from each other.
4. Once my window has opened, it can't be moved, resized or taken down.
5. A narrower correct window never scores less than a wider one.
6. A window pays if the eruption starts inside it, only then, and only once.
7. The notebook shows what really happened.
