# Next Eruption Expected At

A geyser watching game for the terminal.
