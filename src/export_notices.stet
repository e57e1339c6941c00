// What exports have to tell the designer. It stays on the screen until they've seen it.

pub data Outcome { text: Text, is_failure: Bool }

// `frame` is how many frames were drawn before the first that shows it.
pub data Notice { outcome: Outcome, frame: Size }

pub type ExportNotices { pub readonly shown: List<Notice> = [] }

pub fn ExportNotices.new() -> ExportNotices { ExportNotices {} }

// The new notice replaces any success, and a failure that says the same.
pub fn ExportNotices.add(edit self, added: Notice) {
  claim @shown.has(added)
  claim every earlier in old @shown {
    if earlier.outcome.is_failure { @shown.has(earlier) or earlier.outcome == added.outcome }
  }

  @shown.retain(earlier => earlier.outcome.is_failure and earlier.outcome != added.outcome)
  @shown.push(added)
}

pub fn ExportNotices.clear_seen(edit self, frames_seen: Size) {
  claim every notice in old @shown { @shown.has(notice) == (notice.frame >= frames_seen) }

  @shown.retain(notice => notice.frame >= frames_seen)
}
