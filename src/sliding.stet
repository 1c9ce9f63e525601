// Finds the least of some keys in a window that only moves forward. Each key joins and leaves the
// queue once, so the work doesn't depend on the window's width.

pub type Minimum {
  pub readonly keys: [i128],
  pub readonly start: Size = 0,
  pub readonly end: Size = 0,

  // The positions in the window that no lower key comes after, in order.
  queue: Deque<Size> = Deque(),
}
  claim @start <= @end <= @keys.size
  claim is_queue_of(@keys, @start, @end, @queue)
  claim after_first(@queue.size, @start, @queue) == @end

pub fn Minimum.new(keys: [i128]) -> Minimum {
  claim result.keys == keys, result.start == 0, result.end == 0

  Minimum { keys }
}

// Moves the window to `start..end`, and returns the first position in it that has its least key.
pub fn Minimum.slide_to(edit self, start: Size, end: Size) -> Size {
  require @start <= start < end, @end <= end <= @keys.size
  claim is_first_least(@keys, start, end, result)
  claim @start == start, @end == end, @keys == old @keys

  while @end < end { @grow() }
  while @start < start { @shrink() }
  @queue[0]
}

fn Minimum.grow(edit self) {
  require @end < @keys.size
  claim @start == old @start, @end == old @end + 1, @keys == old @keys

  key = @keys[@end]
  while @queue.last() is some(last) and @keys[last] > key {
    invariant is_queue_of(@keys, @start, @end, @queue)
    invariant every i in after_first(@queue.size, @start, @queue)..@end { @keys[i] > key }

    @queue.pop_back()
  }

  @queue.push_back(@end)
  @end += 1
}

fn Minimum.shrink(edit self) {
  require @start < @end
  claim @start == old @start + 1, @end == old @end, @keys == old @keys

  if @queue[0] == @start { @queue.pop_front() }
  @start += 1
}

pub spec fn is_first_least(keys: [i128], start: Int, end: Int, at: Int) -> Bool {
  0 <= start <= at < end <= keys.size
    and (every i in start..at { keys[i] > keys[at] })
    and (every i in at..end { keys[i] >= keys[at] })
}

// Whether each position in `queue` has the first least key of those after the one before it.
spec fn is_queue_of(keys: [i128], start: Int, end: Int, queue: Deque<Size>) -> Bool {
  (every k in 0..queue.size {
    every j in 0..k { queue[j] < queue[k] }
  })
    and every k in 0..queue.size {
      is_first_least(keys, after_first(k, start, queue), end, queue[k])
    }
}

// The part of the window that's behind the first `count` of the queue starts here.
spec fn after_first(count: Int, start: Int, queue: Deque<Size>) -> Int {
  require 0 <= count <= queue.size

  if count == 0 { start } else { queue[count - 1] + 1 }
}
