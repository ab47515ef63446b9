// Simulates the moving beam and the fading glow of an early line-drawing display.

import ./src/stroke

pub type Command = stroke.Command
