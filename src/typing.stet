// A key can be handled long after it's pressed, since it waits behind exports and other keys. This
// works out what the designer had seen when pressing it, and keeps a signal from overtaking it.
import screen_io { ScreenIo }
import tasks

// A key that comes sooner than this after a frame was on its way before that could be read.
const time_to_see = 750ms

// A read that takes longer than this, or gets fewer bytes than any terminal holds, leaves no key
// there.
const time_to_read = 20ms
const smallest_buffer = 255

const ended = tasks.Notify.new()

// Frames are numbered from 0, in the order that they're drawn.
pub type FrameNumber = Size

pub shared port Typing = Timeline {
  next_frame,
  first_unseen_frame,
  add_frame,
  add_keys,
  next_keys,
  end,
  has_ended,
}

pub type Timeline {
  drawn_at: List<MonotonicTime> = [],
  // Keys that the view hasn't been given yet, and when they were read.
  waiting: Deque<(List<u8>, MonotonicTime)> = Deque(),
  // When the keys that the view is handling were read.
  read_at: MonotonicTime = MonotonicTime.distant_past(),
  is_ended: Bool = false,
}

pub fn Timeline.new() -> Timeline { Timeline {} }

fn Timeline.next_frame(self) -> FrameNumber { @drawn_at.size }

// Returns the first frame that the designer hadn't seen when pressing the key that's being handled.
fn Timeline.first_unseen_frame(self) -> FrameNumber {
  @drawn_at.partition_point(drawn => drawn + time_to_see <= @read_at)
}

fn Timeline.add_frame(edit self, now: MonotonicTime) { @drawn_at.push(now) }

fn Timeline.add_keys(edit self, take keys: List<u8>, now: MonotonicTime) {
  @waiting.push_back((keys, now))
}

fn Timeline.next_keys(edit self) -> List<u8>? {
  (keys, read_at) = try @waiting.pop_front()
  @read_at = read_at
  keys
}

fn Timeline.end(edit self) { @is_ended = true }

fn Timeline.has_ended(self) -> Bool { @is_ended }

// A signal would cancel `run`, and any export in it. Here it only ends a TimedScreen's input, after
// the keys that are waiting.
pub fn end_at_signal<R>(run: fn() -> R) -> R {
  tasks.cancel_when(
    () => tasks.uncanceled(forever, run),
    () => {
      _ = tasks.sleep(forever)
      Typing.end()
      ended.wake_all()
    },
  )
}

// This goes between the terminal and its library, and keeps the timeline.
pub data TimedScreen {}

pub TimedScreen is ScreenIo {
  forward size, palette, is_full_screen, hold, release, draw, write, wait_for_resize, suspend

  fn read(self, max_bytes: Size) -> ScreenIo.read {
    // The library reads after every frame, but doesn't draw one that's the same as the last.
    Typing.add_frame(Clock.monotonic())

    // Every key that's been pressed is read now, even if a timer is due. One that was only read
    // after some slow work would seem to be later than the frame.
    while tasks.uncanceled(time_to_read, () => ScreenIo.read(max_bytes)) is :bytes(keys) {
      Typing.add_keys(keys, Clock.monotonic())
      if keys.size < smallest_buffer { break }
    }

    loop {
      if Typing.next_keys() is some(keys) { return :bytes(keys) }
      if Typing.has_ended() { return :closed }
      arrived = tasks.cancel_on_wake(ended, () => ScreenIo.read(max_bytes))
      :bytes(keys) = arrived else return arrived
      Typing.add_keys(keys, Clock.monotonic())
    }
  }
}
