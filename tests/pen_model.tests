// Generated sessions with a pen, against a model that solves for each hit with exact square roots.

import big { Integer }
import random { Rng }
import ../phosphor { Display }
import ../src/command { Action, Command }
import ../src/pen { Hit }
import ../src/settings { Settings }
import ./helpers/commands { action_of, command_to }
import ./helpers/displays { last_hits, whole_image }
import ./helpers/generated { any_size }

fn wide(number: i128) -> Integer { Integer.from_i128(number) }

// How far along its path the beam is, from 0 to 1: (top - √square) / bottom, with a bottom above 0.
data Way { top: Integer, square: Integer, bottom: Integer }

fn fraction(top: i128, bottom: i128) -> Way {
  Way { top: wide(top * bottom.sign()), square: wide(0), bottom: wide(bottom.abs()) }
}

// The sign of `base + rate * self`.
fn Way.sign(self, base: Integer, rate: Integer) -> Int {
  whole = base.mul(@bottom).add(rate.mul(@top))
  whole.mul(whole.abs()).compare(rate.mul(rate.abs()).mul(@square))
}

// Whether something that goes steadily from `from` to `to` is between two limits at this point.
fn Way.is_between(self, from: i128, to: i128, low: i128, high: i128) -> Bool {
  @sign(wide(from - low), wide(to - from)) >= 0 and @sign(wide(from - high), wide(to - from)) <= 0
}

// The lit part of a command.
data Path { from: (i128, i128), to: (i128, i128), start: Int, end: Int }
data Circle { x: i32, y: i32, radius: Int }

// The sign of the time at `way`, less `time`.
fn Path.compare_time(self, way: Way, time: i128) -> Int {
  way.sign(wide(@start - time), wide(@end - @start))
}

// The first moment is now, the path's start, or where it crosses an edge or the rim. So try each.
fn Path.first_moment(self, pen: Circle, settings: Settings, now: Int) -> Way? {
  (x, y, across, up) = (@from.0, @from.1, @to.0 - @from.0, @to.1 - @from.1)
  (right, top) = (settings.grid_width - 1, settings.grid_height - 1)
  var fractions: List<Way> = [fraction(0, 1), fraction(now - @start, @end - @start)]
  if across != 0 {
    fractions += [fraction(-x, across), fraction(right - x, across)]
  }

  if up != 0 { fractions += [fraction(-y, up), fraction(top - y, up)] }

  // It's in the circle where a * way² - 2 * b * way + c <= 0.
  a = wide(across * across + up * up)
  b = wide((pen.x - x) * across + (pen.y - y) * up)
  c = wide((pen.x - x) * (pen.x - x) + (pen.y - y) * (pen.y - y) - i128(pen.radius) * pen.radius)
  var ways = fractions.filter(way => {
    (p, q) = (way.top, way.bottom)
    a.mul(p).mul(p).sub(b.mul(p).mul(q).mul_int(2)).add(c.mul(q).mul(q)).sign() <= 0
  })

  square = b.mul(b).sub(a.mul(c))
  if a.sign() > 0 and square.sign() >= 0 { ways.push(Way { top: b, square, bottom: a }) }

  var first: Way? = none
  for way in ways {
    is_seen = @compare_time(way, max(now, @start)) >= 0
      and @compare_time(way, @end) < 0
      and way.is_between(x, @to.0, 0, right)
      and way.is_between(y, @to.1, 0, top)

    // Only the last can have a root, so the best so far is a plain fraction.
    if is_seen and (first.map(best => way.sign(best.top.neg(), best.bottom) < 0) else true) {
      first = way
    }
  }

  first
}

// Whether the hit has that moment's time, rounded down, and a place within half a unit of it.
fn Path.is_hit_at(self, way: Way, hit: Hit) -> Bool {
  @compare_time(way, hit.time) >= 0
    and @compare_time(way, i128(hit.time) + 1) < 0
    and way.is_between(2 * @from.0, 2 * @to.0, 2 * i128(hit.x) - 1, 2 * i128(hit.x) + 1)
    and way.is_between(2 * @from.1, 2 * @to.1, 2 * i128(hit.y) - 1, 2 * i128(hit.y) + 1)
}

// A display with a pen, beside the model and a display that never has one.
data Session {
  settings: Settings,
  display: Display,
  penless: Display,
  now: Int = 0,
  position: (i128, i128) = (0, 0),
  pen: Circle? = none,
  // For each accepted command, its lit part if it has one and hasn't had its hit.
  unseen: List<Path?> = [],
}

fn Session.new(settings: Settings) -> Session {
  Session { settings, display: Display.new(settings), penless: Display.new(settings) }
}

// The model takes a command's times from the display that has no pen.
fn Session.submit(edit self, command: Command) {
  start = max(command.due, @penless.free_at())
  @penless.submit([command]) catch _ {
    expect @display.submit([command]) fails _
    return
  }

  @display.submit([command])
  to = (i128(command.x), i128(command.y))
  end = @penless.free_at()
  path = if action_of(command) == :dot {
    Path { from: to, to, start: end - command.duration, end }
  } else {
    Path { from: @position, to, start, end }
  }

  is_lit = action_of(command) != :move and command.intensity > 0 and path.start < end
  @unseen.push(if is_lit { path } else { none })
  @position = to
}

fn Session.hold(edit self, pen: Circle?) {
  @pen = pen
  if pen is some(it) { @display.hold_pen(it.x, it.y, it.radius) } else { @display.lift_pen() }
}

// The model's paths stay as they are, so the hits that were coming have to.
fn Session.set_speeds(edit self, draw_speed: Int, move_speed: Int) {
  @display.set_speeds(draw_speed, move_speed)
  @penless.set_speeds(draw_speed, move_speed)
}

// Checks every answer that can be asked for ahead, and then one frame.
fn Session.advance(edit self, until: Int) {
  var hits = List<Hit>()
  for number in reverse 0..@unseen.size {
    told = @display.next_hit(number)
    if @pen is some(pen)
        and @unseen[number] is some(path)
        and path.first_moment(pen, @settings, @now) is some(way) {
      expect told is some(hit) and hit.number == number and path.is_hit_at(way, hit)
      if told is some(hit) and hit.time < until { hits.push(hit) }
    } else {
      expect told == @display.next_hit(number + 1)
    }
  }

  expect @display.next_hit(@unseen.size) is none
  expect @display.advance(until) == @penless.advance(until)
  expect last_hits(@display) == hits.reversed()
  expect whole_image(@display, @settings) == whole_image(@penless, @settings)
  expect @display.free_at() == @penless.free_at()
  for hit in hits { @unseen[hit.number] = none }
  @now = until
}

fn any_action(edit rng: Rng) -> Action {
  match rng.below(6) {
    0 => :move
    1 => :dot
    else => :line
  }
}

// This reaches past each edge of a small grid, where ties and tangents are common.
fn nearby(edit rng: Rng) -> i32 { i32(rng.below(15) - 4) }

fn small_speed(edit rng: Rng) -> Int { any_size(edit rng, 100_000_000, 20_000_000_000) }

fn small_session(edit rng: Rng) -> Session {
  Session.new(Settings {
    image_width: 3,
    image_height: 2,
    grid_width: i32(1 + rng.below(9)),
    grid_height: i32(1 + rng.below(7)),
    spot_width: 1.0,
    draw_speed: small_speed(edit rng),
    move_speed: 2_000_000_000,
    refresh_period: 30,
  })
}

fn small_command(edit rng: Rng, due: Int) -> Command {
  (action, x, y) = (any_action(edit rng), nearby(edit rng), nearby(edit rng))
  intensity = u8(rng.below(8))
  command_to(action, x, y, due, rng.below(3) * rng.below(12), intensity)
}

fn small_pen(edit rng: Rng) -> Circle {
  Circle { x: nearby(edit rng), y: nearby(edit rng), radius: 1 + rng.below(7) }
}

test "a moving pen agrees with the model, and changes nothing else" (seed: u64) {
  set_time_limit(120s)
  var rng = random.new(seed)
  for _ in 0..5 {
    var session = small_session(edit rng)
    for _ in 0..60 {
      if rng.below(10) == 0 {
        session.set_speeds(small_speed(edit rng), small_speed(edit rng))
      }

      match rng.below(12) {
        0..=2 => session.submit(small_command(edit rng, session.now + rng.below(30) - 20))
        3..=5 => session.hold(small_pen(edit rng))
        6 => if rng.below(3) == 0 { session.hold(none) }
        // This frame ends just at the next hit's time, or just after it.
        7 => if session.display.next_hit(0) is some(hit) {
          session.advance(max(hit.time + rng.below(2), session.now + 1))
        }
        else => session.advance(session.now + any_size(edit rng, 1, 40))
      }
    }
  }
}

test "a still pen gets the same hits at any frame rate" (seed: u64) {
  var rng = random.new(seed)
  var whole = small_session(edit rng).display
  pen = small_pen(edit rng)
  whole.hold_pen(pen.x, pen.y, pen.radius)
  whole.submit(List.filled_by(20, i => small_command(edit rng, 10 * i)))

  end = whole.free_at()
  var split = copy whole, now = 0, hits = List<Hit>()
  while now < end {
    now = min(now + any_size(edit rng, 1, 30), end)
    _ = split.advance(now)
    hits += last_hits(split)
  }

  _ = whole.advance(end)
  expect hits == last_hits(whole)
}

// Half are of any magnitude, and the rest are near an end of the range or anywhere in it.
fn far(edit rng: Rng) -> i32 {
  size = match rng.below(4) {
    0 => i32.max_value() - rng.below(2)
    1 => rng.below(1 << 31)
    else => any_size(edit rng, 1, i32.max_value())
  }

  i32(if rng.below(3) == 0 { -1 - size } else { size })
}

// A pen whose rim is within a few units of some place on the path, or of touching its line.
fn Path.grazing_pen(self, edit rng: Rng) -> Circle {
  (x, y) = (far(edit rng), far(edit rng))
  (across, up) = (F64(@to.0 - @from.0), F64(@to.1 - @from.1))
  (to_x, to_y) = (F64(x - @from.0), F64(y - @from.1))
  way = rng.float()
  distance = if rng.below(2) == 0 and @from != @to {
    (to_x * up - to_y * across).abs() / across.hypot(up)
  } else {
    (to_x - way * across).hypot(to_y - way * up)
  }

  Circle { x, y, radius: (distance + F64(rng.below(3))).to_int_clamped(1, Int.max_value()) }
}

test "hits are exact for any coordinate, radius, time and speed" (seed: u64) {
  set_time_limit(120s)
  var rng = random.new(seed)
  most = Int.max_value()
  for _ in 0..10 {
    side = if rng.below(2) == 0 { i32.max_value() } else { max(far(edit rng), 1) }
    var session = Session.new(Settings {
      image_width: 1,
      image_height: 1,
      grid_width: side,
      grid_height: max(side - i32(rng.below(side)) / 2, 1),
      spot_width: 1.0,
      draw_speed: any_size(edit rng, 1, most),
      move_speed: any_size(edit rng, 1, most),
    })

    for _ in 0..3 {
      (x, y) = (far(edit rng), far(edit rng))
      duration = if rng.below(4) == 0 { rng.below(most) } else { any_size(edit rng, 1, most) - 1 }
      session.submit(command_to(any_action(edit rng), x, y, session.now, duration))

      path = (session.unseen.last() else none) else continue
      while session.now < path.end {
        radius = any_size(edit rng, 1, most)
        pen = path.grazing_pen(edit rng)
        session.hold(if rng.below(8) == 0 { Circle { ..pen, radius } } else { pen })
        left = path.end - session.now
        session.advance(if rng.below(2) == 0 { path.end } else { path.end - rng.below(left) })
      }
    }
  }
}
