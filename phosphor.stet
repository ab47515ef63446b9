// Simulates the moving beam and the fading glow of an early line-drawing display. The player
// submits timed commands, and advances the display to the end of each of its own frames.

// This has the terms of `Display.advance`'s claims.
part src/frame_rules

import ./src/beam { Beam, Trace }
import ./src/command { BadCommand, Command }
import ./src/pen { Hit, Pen }
import ./src/screen { Frame, Light, Screen }
import ./src/settings { BadSetting, Settings }
import ./src/stroke { Speeds }
import ./src/tone
import ./src/travel { Point }

// Settings other than the speeds are fixed for the life of a display: its beam, screen and pen each
// keep their own, and only a new display gets new ones.
claim never uses Beam.new except [Display.new]
claim never uses Screen.new except [Display.new]
claim never uses Pen.new except [Display.new]

// One display, whose clock starts at 0 and counts nanoseconds.
pub type Display { beam: Beam, screen: Screen, pen: Pen }

// Its settings as they are now. The screen has the fixed ones, and the beam has the speeds.
spec fn Display.settings(self) -> Settings {
  @screen.settings.with_speeds(@beam.speeds.draw, @beam.speeds.move)
}

// The methods that keep this claim it themselves, since the C header lists a `claim every method`
// as not proved even when it is.
spec fn Display.has_settings_of(self, other: Display) -> Bool {
  @beam.speeds == other.beam.speeds
    and @beam.refresh_period == other.beam.refresh_period
    and @screen.has_settings_of(other.screen)
    and @pen.corner == other.pen.corner
}

// The hit that a command has still to give, if the pen stays as it is.
spec fn Display.coming_hit(self, number: Int) -> Hit? { @pen.coming_hit(@beam, number) }

// How the drawing went during one frame.
pub data Report {
  // How many commands were finished in this frame.
  finished: Int,
  // How many are left, including one that's partly drawn and those that aren't due yet.
  pending: Int,
  // The longest that any of those commands had been due and unfinished, in nanoseconds.
  lag: Int,
  // Whether a command was late during this frame, or a late one ended less than two refresh periods
  // before the frame began. So a frame can be behind with a lag of 0. A command is late once it has
  // been unfinished for more than one refresh period after it was due.
  is_behind: Bool,
}

pub type BadFrame =
  // A frame has to end later than the one before it.
  | not_later

pub type BadBuffer =
  // The image, or the last frame's hits, won't fit in it.
  | too_small
  // The stride is less than the image's width.
  | rows_overlap

pub type BadPen =
  // The radius is below 1.
  | radius

// The settings of a generic display that's refreshed 60 times a second.
export fn default_settings() -> Settings { Settings {} }

// Makes a dark display whose beam is switched off, at the origin, and whose pen is lifted.
export fn Display.new(settings: Settings) -> Display fails BadSetting {
  claim fails == (settings.fault() is not none)
  claim if fails reason { settings.fault() == reason }

  claim if succeeds {
    result.beam.refresh_period == settings.refresh_period and identical(result.settings(), settings)
  }

  claim if succeeds {
    result.screen.across.pixels == settings.image_width
      and result.screen.up.pixels == settings.image_height
  }

  claim if succeeds {
    result.beam.queue.size == 0 and result.beam.finished.size == 0
  }

  claim if succeeds {
    result.pen.corner.x == settings.grid_width - 1
      and result.pen.corner.y == settings.grid_height - 1
      and result.pen.view is none
      and result.pen.hits.size == 0
      and result.pen.first_unseen == 0
  }

  if settings.fault() is some(fault) { fail fault }
  speeds = Speeds { draw: settings.draw_speed, move: settings.move_speed }
  Display {
    beam: Beam.new(speeds, settings.refresh_period),
    screen: Screen.new(settings),
    pen: Pen.new(Point { x: settings.grid_width - 1, y: settings.grid_height - 1 }),
  }
}

// Sets both speeds for the commands that are submitted from now on. Those that were submitted
// earlier keep their time and their light. Speeds are refused just as a new display would refuse
// them, along with this one's other settings. A refused call changes nothing.
export fn Display.set_speeds(edit self, draw_speed: Int, move_speed: Int) fails BadSetting {
  // A new display claims the same of its settings.
  spec wanted = Settings { ..(old self).settings(), draw_speed, move_speed }
  claim fails == (wanted.fault() is not none)
  claim if fails reason { wanted.fault() == reason }

  claim if succeeds {
    @beam.speeds.draw == draw_speed and @beam.speeds.move == move_speed
  }

  claim if fails or (draw_speed == old @beam.speeds.draw and move_speed == old @beam.speeds.move) {
    identical(self, old self)
  }

  claim @beam.differs_only_in_speeds_from(old @beam)
  claim identical(@screen, old @screen) and identical(@pen, old @pen)

  // Nothing that the player has been told ahead becomes untrue.
  claim @free_at() == (old self).free_at()
  claim every number: Int { @coming_hit(number) == (old self).coming_hit(number) }

  if @screen.settings.fault_at(draw_speed, move_speed) is some(fault) { fail fault }
  @beam.set_speeds(Speeds { draw: draw_speed, move: move_speed })
}

// Queues commands behind those that are waiting. If one is refused, none of them is queued.
export fn Display.submit(edit self, commands: [Command]) fails BadCommand {
  claim @has_settings_of(old self)
  claim identical(@screen, old @screen) and @beam.now == old @beam.now
  claim @beam.finished == old @beam.finished and identical(@pen, old @pen)

  // A batch is refused just if it has a fault, and the refusal names the first bad command.
  claim if succeeds {
    every command in commands { command.is_well_formed() }
  }

  claim if succeeds { (old @beam).are_in_turn(commands) }
  claim if fails bad { (old @beam).is_fair_refusal(bad, commands) }
  claim if fails { identical(self, old self) }

  // An unknown action is named before any other fault of its command.
  claim if fails bad {
    (bad.reason is :unknown_action) == (not commands[bad.index].has_known_action())
  }

  spec waiting = old @beam.queue.size
  claim every i in 0..waiting { @beam.queue[i] == (old @beam.queue)[i] }
  claim if succeeds {
    @beam.queue.size == waiting + commands.size
      and every i, command in commands { @beam.queue[waiting + i].command.is_same_as(command) }
  }

  claim every i in waiting..@beam.queue.size { @beam.queue[i].speeds == @beam.speeds }

  // A hit that was coming still is, and an earlier command doesn't gain one.
  claim every number: Int {
    if number < @beam.finished_count + waiting {
      @coming_hit(number) == (old self).coming_hit(number)
    }
  }

  @beam.submit(commands)
}

// When the beam will have finished all that was submitted, or the end of the last frame if that's
// later. A player can hold its emulated machine until then, as the real display would have.
export fn Display.free_at(self) -> Int {
  // A player that waits until then is neither in the past nor ahead of the beam.
  claim result >= @beam.now and every stroke in @beam.queue { stroke.end <= result }

  // Nor has it waited longer than it had to.
  claim result == @beam.now or any stroke in @beam.queue { stroke.end == result }

  @beam.free_at()
}

// Runs one frame, from the end of the last one up to `until`. A refused call changes nothing.
export fn Display.advance(edit self, until: Int) -> Report fails BadFrame {
  // The clock: a frame has to end later than the last.
  claim fails == (until <= old @beam.now)
  claim if fails { identical(self, old self) } else { @beam.now == until }
  claim @has_settings_of(old self)

  // The queue: a command leaves it when it's finished, and not before.
  claim if succeeds { result.counts_every_command(old @beam, @beam) }
  claim if succeeds {
    drops_just_the_finished(old @beam, @beam, result.finished, until)
  }

  // The screen: it fades once, and is then exposed to each stroke in turn. Nothing else changes it.
  claim if succeeds { Screen.fade.calls.size == 1 }
  claim before Screen.fade(screen, _) { identical(screen, old @screen) }
  claim before Screen.fade(_, span) { is_this_frame(span, old @beam, until) }
  claim if succeeds { exposes_all_that_began(old @beam, until) }
  claim before Screen.expose(_, _, span) { is_this_frame(span, old @beam, until) }
  claim before Screen.expose(_, trace, _) { is_next_trace(trace, old @beam, until) }
  claim before Screen.expose(screen, _, _) { is_as_last_left(screen) }
  claim if succeeds { is_as_last_left(@screen) }

  // Falling behind: the report is exact, and never says that an overload has caught up.
  claim if succeeds { (old @beam).has_lag(result.lag, until) }
  claim if succeeds { result.is_behind == is_or_was_late(old @beam, until) }
  claim if succeeds and is_in_overload(old @beam, until) { result.is_behind }

  // The pen: each hit comes once, in the frame that has its time.
  claim if succeeds { @has_just_the_hits_due(old self, until) }
  claim every number: Int { fails or @keeps_later_hit(old self, number, until) }
  claim if succeeds { @has_only_new_hits(old self) }
  claim @pen.view == old @pen.view and @pen.first_unseen >= old @pen.first_unseen

  if until <= @beam.now { fail :not_later }

  waiting = @beam.queue.size
  lag = @beam.lag_by(until)
  is_behind = lag > @beam.refresh_period or @beam.was_recently_late()
  frame = Frame { start: @beam.now, end: until }
  @pen.watch(@beam, until)
  @screen.fade(frame)
  for trace in @beam.advance(until) { @screen.expose(trace, frame) }

  prove every number: Int { @keeps_later_hit(old self, number, until) } by {
    @pen.later_hit_keeps(@beam, old @pen, old @beam, number)
  }

  pending = @beam.queue.size
  Report { finished: waiting - pending, pending, lag, is_behind }
}

// Writes the average light of each pixel over the last frame, row by row from the top left.
export fn Display.read_light(self, edit image: [Light]) fails BadBuffer {
  spec size = @screen.across.pixels * @screen.up.pixels
  claim fails == (image.size < size)
  claim every i, light in image {
    identical(light, if succeeds and i < size { @screen.light(i) } else { (old image)[i] })
  }

  pixels = @screen.across.pixels * @screen.up.pixels
  if image.size < pixels { fail :too_small }
  for pixel in 0..pixels { image[pixel] = @screen.light(pixel) }
}

// Writes the last frame as opaque sRGB pixels, 0xAARRGGBB, row by row from the top left. Each row
// starts `stride` pixels after the one above, and whatever lies between rows is left alone.
// In each color, a light of up to 0.5 is shown as it is, and a greater light L as 1 - 1/(4L). So a
// flash that passes 0.5 loses some of its light, and loses more in a shorter frame.
export fn Display.read_pixels(self, edit image: [u32], stride: Int) fails BadBuffer {
  spec columns = @screen.across.pixels
  spec rows = @screen.up.pixels
  claim fails == (stride < columns or image.size < stride * (rows - 1) + columns)
  claim if fails { image == old image }
  claim if succeeds {
    every y in 0..rows {
      every x in 0..columns {
        image[y * stride + x] == tone.pixel(@screen.light(y * columns + x))
      }
    }
  }

  claim if succeeds {
    every i, pixel in image {
      if i >= rows * stride or i % stride >= columns { pixel == (old image)[i] }
    }
  }

  (width, height) = (@screen.across.pixels, @screen.up.pixels)
  if stride < width { fail :rows_overlap }
  if i128(stride) * (height - 1) + width > image.size { fail :too_small }

  for y in 0..height {
    edit row = image[y * stride..y * stride + width]
    for x in 0..width { row[x] = tone.pixel(@screen.light(y * width + x)) }
  }
}

// Holds the light pen to the screen, or moves it, from the end of the last frame on. Its center is
// any grid point, and its radius is in grid units. It sees a command while the beam's center is
// lit, on the screen, and in that circle or on its rim. A refused call changes nothing.
export fn Display.hold_pen(edit self, x: i32, y: i32, radius: Int) fails BadPen {
  claim fails == (radius < 1)
  claim if fails { identical(self, old self) }
  claim if succeeds {
    @pen.view is some(view) and view.center == Point { x, y } and view.radius == radius
  }

  claim @differs_only_in_view_from(old self)

  if radius < 1 { fail :radius }
  @pen.hold(Point { x, y }, radius)
}

// Lifts the pen, so that it sees nothing from the end of the last frame on.
export fn Display.lift_pen(edit self) {
  claim @pen.view is none and every number: Int { @coming_hit(number) is none }
  claim @differs_only_in_view_from(old self)

  @pen.lift()
}

spec fn Display.differs_only_in_view_from(self, other: Display) -> Bool {
  identical(@beam, other.beam)
    and identical(@screen, other.screen)
    and @pen.corner == other.pen.corner
    and @pen.hits == other.pen.hits
    and @pen.first_unseen == other.pen.first_unseen
}

// How many hits the last frame had, from its start up to but not including its end. A command has
// one hit at most, even if it spans frames.
export fn Display.hit_count(self) -> Int {
  claim result == @pen.hits.size

  @pen.hits.size
}

// Writes the last frame's hits in order, and leaves the rest of the buffer alone. They stay the
// same until the next frame.
export fn Display.read_hits(self, edit hits: [Hit]) fails BadBuffer {
  claim fails == (hits.size < @pen.hits.size)
  claim every i, hit in hits {
    hit == if succeeds and i < @pen.hits.size { @pen.hits[i] } else { (old hits)[i] }
  }

  if hits.size < @pen.hits.size { fail :too_small }
  for i, hit in @pen.hits { hits[i] = hit }
}

// The first hit that's still to come from the command with this number or a later one, if the pen
// stays as it is. Any number is allowed. It only looks at commands from that one on, so asking
// about the newest is quick however many are waiting.
export fn Display.next_hit(self, number: Int) -> Hit? {
  claim if result is some(hit) { hit.number >= number and @coming_hit(hit.number) == hit }
  claim every other: Int {
    if other >= number and @coming_hit(other) is not none {
      result is some(hit) and hit.number <= other
    }
  }

  @pen.next_hit(@beam, number)
}
