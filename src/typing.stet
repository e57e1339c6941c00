// Works out what the designer had seen when each key was pressed. That can be long before the key
// is handled, since keys wait behind an export and behind each other.
import screen_io { ScreenIo }
import tasks

// A key that comes sooner than this after a frame was on its way before that could be read.
const time_to_see = 750ms

pub shared port Typing = Timeline { frames_drawn, frames_seen, add_frame, add_keys, next_keys }

pub type Timeline {
  drawn_at: List<MonotonicTime> = [],
  // Keys that the view hasn't been given yet, and when they were read.
  waiting: Deque<(List<u8>, MonotonicTime)> = Deque(),
  // When the keys that the view is handling were read.
  read_at: MonotonicTime = MonotonicTime.distant_past(),
}

pub fn Timeline.new() -> Timeline { Timeline {} }

fn Timeline.frames_drawn(self) -> Size { @drawn_at.size }

// Returns how many frames the designer had seen before pressing the key that's being handled.
fn Timeline.frames_seen(self) -> Size {
  @drawn_at.partition_point(drawn => drawn + time_to_see <= @read_at)
}

fn Timeline.add_frame(edit self, now: MonotonicTime) { @drawn_at.push(now) }

fn Timeline.add_keys(edit self, take keys: List<u8>, now: MonotonicTime) {
  @waiting.push_back((keys, now))
}

fn Timeline.next_keys(edit self) -> List<u8>? {
  (keys, read_at) = try @waiting.pop_front()
  @read_at = read_at
  keys
}

// This goes between the terminal and its library, and keeps the timeline.
pub data TimedScreen {}

pub TimedScreen is ScreenIo {
  forward size, palette, is_full_screen, hold, release, draw, write, wait_for_resize, suspend

  fn read(self, max_bytes: Size) -> ScreenIo.read {
    // The library reads after every frame, but doesn't draw one that's the same as the last.
    Typing.add_frame(Clock.monotonic())

    // Every key that's been pressed is read now, or slow ones would make those behind them seem
    // late.
    while tasks.limit_waits(1ms, () => ScreenIo.read(max_bytes)) is :bytes(keys) {
      Typing.add_keys(keys, Clock.monotonic())
    }

    loop {
      if Typing.next_keys() is some(keys) { return :bytes(keys) }
      arrived = ScreenIo.read(max_bytes)
      :bytes(keys) = arrived else return arrived
      Typing.add_keys(keys, Clock.monotonic())
    }
  }
}
