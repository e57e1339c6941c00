// Turns a signal such as SIGTERM, or a closed terminal, into a request to stop.
//
// `terminal.full_screen` answers a signal by canceling the function that it runs. That would drop
// an export that's under way, and the keys behind it. So the screen is shielded from the cancel,
// and stops by itself once typing.stet has no more keys for it.
import tasks

pub shared port StopRequest = StopFlag { make, is_made }

default StopRequest = StopFlag {}

pub type StopFlag { is_set: Bool = false }

fn StopFlag.make(edit self) { @is_set = true }

fn StopFlag.is_made(self) -> Bool { @is_set }

const requested = tasks.Notify.new()

// Runs `work` to its end. A signal that comes meanwhile only makes the request to stop.
pub fn shield_from_signals<R>(work: fn() -> R) -> R {
  tasks.cancel_when(
    () => tasks.uncanceled(forever, work),
    () => {
      wait_until_canceled()
      StopRequest.make()
      requested.wake_all()
    },
  )
}

// A cancel is the only news of a signal, and it only reaches a task that's waiting and isn't
// shielded. This one is also canceled when the work ends, and then nothing reads the request.
fn wait_until_canceled() { _ = tasks.sleep(forever) }

// Runs `wait`, and cancels it if the request to stop is made meanwhile.
pub fn until_requested<R>(wait: fn() -> R) -> R { tasks.cancel_on_wake(requested, wait) }
