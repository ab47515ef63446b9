// What a player says about the display that it wants.

// Describes a display. Start from `default_settings`, and change what differs.
pub data Settings {
  // The beam's top speed while it draws a line, in grid units per second.
  draw_speed: Int = 1_000_000,
  // Its top speed during a move, or on the way to a dot.
  move_speed: Int = 4_000_000,
  // The time that the software allows for one picture, in nanoseconds.
  refresh_period: Int = 16_666_667,
}

// The setting that was refused, and what it has to be.
pub type BadSetting =
  // Both speeds are at least 1.
  | speed
  // At least 1.
  | refresh_period

pub fn Settings.check(self) fails BadSetting {
  if @draw_speed < 1 or @move_speed < 1 { fail :speed }
  if @refresh_period < 1 { fail :refresh_period }
}
