// Gives back the memory that the beam's queue grew into, once it's no longer needed.

import ./stroke { Stroke }

// Room is spare while the queue is under a quarter of the size that it grew to. Shrinking it copies
// what's left, so a backlog's copies add up to less than a third of it.
const spare_ratio = 4

// It has to stay spare for this many frames in a row. A fast monitor has frames with an empty queue
// between its pictures, and those shouldn't each have to grow it again.
const patience = 30

pub type Room {
  // The queue's greatest size since it was last shrunk. A Deque doesn't tell its capacity.
  peak: Size,
  spare_frames: Size,
}

pub fn Room.new() -> Room { Room { peak: 0, spare_frames: 0 } }

// Call this as each frame begins, which is when the queue is at its longest.
pub fn Room.fit(edit self, edit queue: Deque<Stroke>) {
  claim identical(queue.items(), old queue.items())

  @peak = max(@peak, queue.size)
  @spare_frames = if queue.size * spare_ratio < @peak { @spare_frames + 1 } else { 0 }
  if @spare_frames < patience { return }

  // This takes half as long as `shrink_to_fit` does, on a large queue that's mostly empty.
  var fitted = Deque<Stroke>()
  fitted.reserve(queue.size)
  for stroke in queue { fitted.push_back(stroke) }

  queue = fitted
  self = Room { peak: queue.size, spare_frames: 0 }
}
