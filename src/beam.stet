// The beam's queue of strokes, which it works through one frame at a time.

import ./command { BadCommand, CheckedCommand, Command, Reason }
import ./room { Room }
import ./stroke { Speeds, Stroke, outlasts_clock, plan }
import ./travel { Nanoseconds, Point }

// The part of a stroke that falls in one frame.
pub data Trace { stroke: Stroke, start: Nanoseconds, end: Nanoseconds }
  where stroke.start <= start <= end <= stroke.end

pub spec fn Trace.is_part_of(self, stroke: Stroke, frame_start: Int, frame_end: Int) -> Bool {
  @stroke == stroke
    and @start == max(stroke.start, frame_start)
    and @end == min(stroke.end, frame_end)
}

pub type Beam {
  // Those that the next command will get.
  pub readonly speeds: Speeds,
  // The longest that a command can lag without being late.
  pub readonly refresh_period: Nanoseconds,
  // The end of the last frame.
  pub readonly now: Nanoseconds,
  // The strokes that aren't finished, oldest first.
  pub readonly queue: Deque<Stroke>,
  // The stroke that the next one has to follow, whether or not it's finished.
  pub readonly newest: Stroke,
  // The strokes that have left the queue, oldest first. Only claims use it, so it isn't stored.
  pub readonly finished: ProofOnly<List<Stroke>>,
  // How many those are, which is also the number of the first command in the queue.
  pub readonly finished_count: Size,
  // When the last of those that were late ended.
  last_late_end: Nanoseconds?,
  room: Room,
}
  // The beam does one thing at a time, and never jumps.
  claim every i in 1..@queue.size { precedes(@queue[i - 1], @queue[i]) }
  claim every i in 1..@queue.size { @queue[i].from == @queue[i - 1].command.target }
  claim every stroke in @queue { stroke.end >= @now and stroke.is_paced() }
  claim every stroke in @finished { stroke.end <= @now }
  claim @finished_count == @finished.size
  claim if @queue.size == 0 { @newest.end <= @now } else { @newest == @queue[@queue.size - 1] }
  claim is_last_late_end(@last_late_end, @finished, @refresh_period)
  claim every method { @refresh_period == old @refresh_period }
  claim every method except [set_speeds] { @speeds == old @speeds }
  claim every method except [submit] { @newest == old @newest }
  claim every method except [advance] { @finished == old @finished }

pub spec fn precedes(earlier: Stroke, later: Stroke) -> Bool {
  earlier.end <= later.start and earlier.command.due <= later.command.due
}

spec fn is_last_late_end(last: Nanoseconds?, strokes: [Stroke], period: Int) -> Bool {
  end = last else return every stroke in strokes { not stroke.is_late_by(stroke.end, period) }
  every stroke in strokes {
    if stroke.is_late_by(stroke.end, period) { stroke.end <= end }
  } and any stroke in strokes { stroke.is_late_by(stroke.end, period) and stroke.end == end }
}

// Whether `next` starts where `previous` ends, and as soon as it can. That's never before `now`,
// since light in a frame that has already been shown would be lost.
pub spec fn follows(next: Stroke, previous: Stroke, now: Int) -> Bool {
  precedes(previous, next)
    and next.from == previous.command.target
    and next.start == max(next.command.due, max(previous.end, now))
}

// The beam begins as if it had just been moved to the origin.
pub fn Beam.new(speeds: Speeds, refresh_period: Nanoseconds) -> Beam {
  origin = Point { x: 0, y: 0 }
  command = CheckedCommand { due: 0, action: :move, target: origin, intensity: 0, duration: 0 }
  newest = Stroke { command, speeds, from: origin, start: 0, arrival: 0, end: 0 }
  Beam {
    speeds,
    refresh_period,
    now: 0,
    queue: Deque(),
    newest,
    finished: proof_only([]),
    finished_count: 0,
    last_late_end: none,
    room: Room.new(),
  }
}

// The queue isn't timed again, since the player may have been told when its hits will come.
pub fn Beam.set_speeds(edit self, speeds: Speeds) {
  claim @speeds == speeds and @differs_only_in_speeds_from(old self)

  @speeds = speeds
}

pub spec fn Beam.differs_only_in_speeds_from(self, other: Beam) -> Bool {
  identical(self, Beam { ..other, speeds: @speeds })
}

// The earliest that another command could start.
pub fn Beam.free_at(self) -> Nanoseconds {
  claim result >= @now and every stroke in @queue { stroke.end <= result }
  claim result == @now or any stroke in @queue { stroke.end == result }

  prove every i in 0..@queue.size { @queue[i].end <= @newest.end } by {
    precedes_the_rest(@queue.items(), i)
  }

  max(@now, @newest.end)
}

// Whether no command is due before the one ahead of it.
pub spec fn Beam.are_in_turn(self, commands: [Command]) -> Bool {
  every i, command in commands {
    command.due >= if i == 0 { @newest.command.due } else { commands[i - 1].due }
  }
}

// Whether the commands before the blamed one could all be drawn, and it has the fault that's named.
// An unknown action is named before any other fault.
pub spec fn Beam.is_fair_refusal(self, bad: BadCommand, commands: [Command]) -> Bool {
  0 <= bad.index < commands.size
    and every command in commands[..bad.index] { command.is_well_formed() }
    and @are_in_turn(commands[..bad.index])
    and (bad.reason is :unknown_action or commands[bad.index].has_known_action())
    and any strokes: List<Stroke> {
      @is_plan_for(strokes, commands[..bad.index])
        and @has_fault(commands[bad.index], bad.reason, strokes.last() else @newest)
    }
}

spec fn Beam.has_fault(self, command: Command, reason: Reason, previous: Stroke) -> Bool {
  match reason {
    :unknown_action => not command.has_known_action()
    :negative_time => command.due < 0 or command.duration < 0
    :out_of_order => command.due < previous.command.due
    :past_end_of_clock => any checked: CheckedCommand {
      checked.is_same_as(command)
        and outlasts_clock(checked, previous.command.target, max(@now, previous.end), @speeds)
    }
  }
}

// Queues all of the commands, or else none of them.
pub fn Beam.submit(edit self, commands: [Command]) fails BadCommand {
  claim if fails { identical(self, old self) }
  claim if succeeds {
    every command in commands { command.is_well_formed() }
  }

  claim if succeeds { (old self).are_in_turn(commands) }
  claim if fails bad { (old self).is_fair_refusal(bad, commands) }
  claim @now == old @now

  // What was waiting stays as it was, and each command gets one stroke after that, in order.
  spec waiting = old @queue.size
  claim if succeeds { @queue.size == waiting + commands.size }
  claim every i in 0..waiting { @queue[i] == (old @queue)[i] }
  claim if succeeds {
    every i, command in commands { @queue[waiting + i].command.is_same_as(command) }
  }

  claim every i in waiting..@queue.size { @queue[i].speeds == @speeds }
  claim every i in waiting..@queue.size {
    follows(@queue[i], if i == waiting { old @newest } else { @queue[i - 1] }, @now)
  }

  strokes = @plan_all(commands)
  for at, stroke in strokes {
    invariant @queue.items() == old @queue.items() + strokes[..at]

    @queue.push_back(stroke)
  }

  @newest = strokes.last() else @newest
}

spec fn Beam.is_plan_for(self, strokes: [Stroke], commands: [Command]) -> Bool {
  strokes.size == commands.size and every j, stroke in strokes {
    stroke.command.is_same_as(commands[j])
      and stroke.speeds == @speeds
      and stroke.is_paced()
      and follows(stroke, if j == 0 { @newest } else { strokes[j - 1] }, @now)
  }
}

fn Beam.plan_all(self, commands: [Command]) -> List<Stroke> fails BadCommand {
  claim if succeeds { @is_plan_for(result, commands) }
  claim if succeeds {
    every command in commands { command.is_well_formed() }
  }

  claim if succeeds { @are_in_turn(commands) }
  claim if fails bad { @is_fair_refusal(bad, commands) }

  var strokes = List<Stroke>(), previous = @newest
  for index, given in commands {
    invariant previous == if index == 0 { @newest } else { strokes[index - 1] }

    command = given.checked() catch reason { fail BadCommand { index, reason } }

    // Such a command would have to be drawn either out of turn or later than the player meant.
    if command.due < previous.command.due { fail BadCommand { index, reason: :out_of_order } }

    previous = plan(command, previous.command.target, max(@now, previous.end), @speeds)
      else fail BadCommand { index, reason: :past_end_of_clock }
    strokes.push(previous)
  }

  strokes
}

// Runs the beam up to `until`, and returns what it did on the way.
pub fn Beam.advance(edit self, until: Nanoseconds) -> List<Trace> {
  require until >= @now

  claim @now == until

  // Each stroke that has begun is traced once, in order, for just the time that's in this frame.
  spec waiting = old @queue.items()
  claim result.size <= waiting.size
  claim every i, stroke in waiting { (i < result.size) == (stroke.start <= until) }
  claim every i, trace in result { trace.is_part_of(waiting[i], old @now, until) }

  // A stroke leaves the queue when it's finished, and not before.
  claim @queue.size <= waiting.size and @queue.items() == waiting[waiting.size - @queue.size..]
  claim every i, stroke in waiting { (i < waiting.size - @queue.size) == (stroke.end <= until) }
  claim @finished == old @finished + waiting[..waiting.size - @queue.size]

  @room.fit(edit @queue)

  var traces = List<Trace>()
  while @queue.first() is some(stroke) and stroke.end <= until {
    invariant traces.size <= waiting.size and @queue.items() == waiting[traces.size..]
    invariant every i, trace in traces {
      waiting[i].end <= until and trace.is_part_of(waiting[i], @now, until)
    }

    // The record of finished strokes keeps up with the traces.
    invariant @finished == old @finished + waiting[..traces.size]
    invariant @finished_count == @finished.size
    invariant is_last_late_end(@last_late_end, @finished, @refresh_period)
    invariant if @last_late_end is some(end) {
      every waiter in @queue { end <= waiter.end }
    }

    proof precedes_the_rest(waiting, traces.size)
    traces.push(Trace { stroke, start: max(stroke.start, @now), end: stroke.end })
    if stroke.end - stroke.command.due > @refresh_period { @last_late_end = stroke.end }
    @finished = proof_only(@finished + [stroke])
    @finished_count += 1
    @queue.pop_front()
  }

  proof precedes_the_rest(waiting, traces.size)
  if @queue.first() is some(stroke) and stroke.start <= until {
    traces.push(Trace { stroke, start: max(stroke.start, @now), end: until })
  }

  @now = until
  traces
}

// The lag is the longest that a command in the queue will have been due and unfinished, by `until`.
pub spec fn Beam.has_lag(self, lag: Int, until: Int) -> Bool {
  lag >= 0
    and every stroke in @queue { min(stroke.end, until) - stroke.command.due <= lag }
    and (lag == 0 or any stroke in @queue { min(stroke.end, until) - stroke.command.due == lag })
}

pub fn Beam.lag_by(self, until: Nanoseconds) -> Nanoseconds {
  claim @has_lag(result, until)

  var lag: Nanoseconds = 0
  for at, stroke in @queue {
    lag = max(lag, min(stroke.end, until) - stroke.command.due)

    // The strokes behind an unfinished one haven't been due for as long.
    proof precedes_the_rest(@queue.items(), at)
    if stroke.end > until { break }
  }

  lag
}

// Whether a late command ended less than two refresh periods ago. That's long enough for the next
// picture to wait for a refresh and then be late itself, so a steady overload never seems to let
// up.
pub fn Beam.was_recently_late(self) -> Bool {
  claim result == any stroke in @finished {
    stroke.is_late_by(stroke.end, @refresh_period) and @now - stroke.end < 2 * @refresh_period
  }

  @last_late_end is some(end) and @now - end < 2 * i128(@refresh_period)
}

pub proof fn precedes_the_rest(strokes: [Stroke], at: Int) {
  require at >= 0
  require every i in 1..strokes.size { precedes(strokes[i - 1], strokes[i]) }

  claim every i in at + 1..strokes.size { precedes(strokes[at], strokes[i]) }
  decreases strokes.size - at

  if at + 1 < strokes.size { precedes_the_rest(strokes, at + 1) }
}
