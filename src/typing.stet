// A key can be handled long after it's pressed, since it waits behind exports and other keys. This
// works out what the designer had seen when pressing it.
import screen_io { ScreenIo }
import tasks
import ./stopping { StopRequest }

// A key that comes sooner than this after a frame was on its way before that could be read.
const time_to_see = 750ms

// A key that's already in the terminal is read well within this time.
const time_to_read = 20ms

// Every terminal hands over at least this many bytes at once, if it has them.
const full_read_bytes = 255

// Frames are numbered from 0, in the order that they're drawn.
pub type FrameNumber = Size

pub shared port Typing = Timeline { next_frame, first_unseen_frame, add_frame, add_keys, next_keys }

default Typing = Timeline {}

pub type Timeline {
  drawn_at: List<MonotonicTime> = [],
  // Keys that the view hasn't been given yet, and when they were read.
  waiting: Deque<(List<u8>, MonotonicTime)> = Deque(),
  // When the keys that the view is handling were read.
  read_at: MonotonicTime = MonotonicTime.distant_past(),
}

fn Timeline.next_frame(self) -> FrameNumber { @drawn_at.size }

// Returns the first frame that the designer hadn't seen when pressing the key that's being handled.
fn Timeline.first_unseen_frame(self) -> FrameNumber {
  @drawn_at.partition_point(drawn => drawn + time_to_see <= @read_at)
}

fn Timeline.add_frame(edit self, now: MonotonicTime) { @drawn_at.push(now) }

fn Timeline.add_keys(edit self, take keys: List<u8>, now: MonotonicTime) {
  @waiting.push_back((keys, now))
}

fn Timeline.next_keys(edit self) -> List<u8>? {
  (keys, read_at) = try @waiting.pop_front()
  @read_at = read_at
  keys
}

// This wraps the terminal's own provider of ScreenIo, to keep the timeline. After a request to
// stop, it ends the input once the keys that were pressed before have been handed over.
pub data TimedScreen {}

pub TimedScreen is ScreenIo {
  forward size, palette, is_full_screen, hold, release, draw, write, wait_for_resize, suspend

  fn read(self, max_bytes: Size) -> ScreenIo.read {
    // The library reads after every frame, but doesn't draw one that's the same as the last.
    Typing.add_frame(Clock.monotonic())
    collect_pressed_keys(max_bytes)
    loop {
      if Typing.next_keys() is some(keys) { return :bytes(keys) }
      if StopRequest.is_made() { return :closed }
      arrived = stopping.until_requested(() => ScreenIo.read(max_bytes))
      :bytes(keys) = arrived else return arrived
      Typing.add_keys(keys, Clock.monotonic())
    }
  }
}

// Reads every key that's been pressed so far, even if a timer is due. One that was only read after
// some slow work would seem to be later than the frame.
fn collect_pressed_keys(max_bytes: Size) {
  while tasks.uncanceled(time_to_read, () => ScreenIo.read(max_bytes)) is :bytes(keys) {
    Typing.add_keys(keys, Clock.monotonic())

    // A short read has emptied the terminal, so another would only delay these keys.
    if keys.size < full_read_bytes { break }
  }
}
