// Simulates the moving beam and the fading glow of an early line-drawing display.

import ./src/beam
import ./src/stroke

pub type Command = stroke.Command
pub type BadCommand = beam.BadCommand
