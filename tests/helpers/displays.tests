// Displays for tests to draw on, and ways to read them.

import ../../phosphor { Display }
import ../../src/pen { Hit }
import ../../src/screen { Light }
import ../../src/settings { BadSetting, Glow, Settings }
import ./commands { dot, level_line, line }

// The defaults with an image of 8 by 8, for tests that hardly look at it.
pub const tiny = Settings { image_width: 8, image_height: 8 }

// The size of the small display, which has one pixel to each grid unit.
pub const width = 32
pub const height = 24

// Its fast glow is red and its slow one green, so that they can be told apart. It draws a unit in
// 10 ns, and moves one in 2.
pub const small = Settings {
  image_width: width,
  image_height: height,
  grid_width: width,
  grid_height: height,
  draw_speed: 100_000_000,
  move_speed: 500_000_000,
  refresh_period: 1000,
  spot_width: 2.0,
  brightness: 1.0,
  fast: Glow { decay: 50, red: 1.0, green: 0.0, blue: 0.0 },
  slow: Glow { decay: 2000, red: 0.0, green: 1.0, blue: 0.0 },
}

pub const black = Light { red: 0.0, green: 0.0, blue: 0.0 }

pub data Photo { pixels: List<Light> }

// Runs a frame on the small display, and returns its image.
pub fn photograph(edit display: Display, until: Int) -> Photo {
  Photo { pixels: image_of_frame(edit display, small, until) }
}

// The light at a place on the grid.
pub fn Photo.at(self, x: Int, y: Int) -> Light { @pixels[(height - 1 - y) * width + x] }

// The latest frame of a display of any size, row by row from the top.
pub fn whole_image(display: Display, settings: Settings) -> List<Light> {
  var image = List.filled(settings.image_width * settings.image_height, black)
  display.read_light(edit image)
  image
}

// Runs a frame on a display of any size, and returns its image.
pub fn image_of_frame(edit display: Display, settings: Settings, until: Int) -> List<Light> {
  _ = display.advance(until)
  whole_image(display, settings)
}

// The latest frame as a window gets it.
pub fn window(display: Display, settings: Settings) -> List<u32> {
  var pixels = List.filled(settings.image_width * settings.image_height, u32(0))
  display.read_pixels(edit pixels, settings.image_width)
  pixels
}

pub fn total_light(image: [Light]) -> F64 {
  image.sum(light => F64(light.red) + F64(light.green) + F64(light.blue))
}

// The linear light that a monitor gives for an sRGB level.
pub fn shown_light(level: Int) -> F64 {
  encoded = F64(level) / 255.0
  if encoded <= 0.04045 { encoded / 12.92 } else { ((encoded + 0.055) / 1.055).pow(2.4) }
}

pub const no_hit = Hit { number: -1, time: -1, x: -1, y: -1 }

pub fn last_hits(display: Display) -> List<Hit> {
  var hits = List.filled(display.hit_count(), no_hit)
  display.read_hits(edit hits)
  hits
}

// Runs a frame, and returns its hits.
pub fn hits_of_frame(edit display: Display, until: Int) -> List<Hit> {
  _ = display.advance(until)
  last_hits(display)
}

// The area under a Gaussian that's 1 high, and 1 wide at half of that.
pub const bell_area = 1.064467

// The light in one grid unit of a line that's drawn at full speed in each refresh.
pub fn light_across_line(settings: Settings) -> F64 {
  settings.brightness * settings.spot_width * bell_area
}

// The library drops a glow once it has faded below this, so that the screen gets back to black.
pub const faintest = 1e-12

// The small display in other colors. No two of their levels are the same, so none can be left
// out or taken for another.
pub const tinted = Settings {
  ..small,
  fast: Glow { ..small.fast, red: 0.2, green: 0.5, blue: 0.9 },
  slow: Glow { ..small.slow, red: 0.7, green: 0.3, blue: 0.1 },
}

// A display of the small size after one frame, whose picture reaches its first pixel and its last.
pub fn with_picture(settings: Settings) -> Display {
  var display = Display.new(settings)
  display.submit(level_line(5))
  display.submit([dot(0, 23, duration: 200), line(31, 0, intensity: 90)])
  _ = display.advance(1000)
  display
}

pub fn bad_setting_in(call: fn() fails BadSetting) -> BadSetting? {
  call() catch fault { return fault }
  none
}
