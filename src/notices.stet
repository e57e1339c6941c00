// What the bottom of the screen has to tell the designer, and how long each notice stays.
import ./typing { FrameNumber, Typing }

pub data Notice { text: Text, kind: Kind }

// A reply to a key lasts until the next key. An export's success or failure lasts until a key is
// pressed by a designer who has seen the first frame that shows it.
pub type Kind = reply | success(first_frame: FrameNumber) | failure(first_frame: FrameNumber)

pub fn reply(text: Str) -> Notice { Notice { text, kind: :reply } }

pub fn success(text: Str) -> Notice { Notice { text, kind: :success(Typing.next_frame()) } }

pub fn failure(text: Str) -> Notice { Notice { text, kind: :failure(Typing.next_frame()) } }

pub fn Notice.is_failure(self) -> Bool { @kind is :failure(_) }

fn Notice.replaces(self, earlier: Notice) -> Bool {
  match earlier.kind {
    :reply => @kind is :reply
    :success(_) => @kind is not :reply
    :failure(_) => @is_failure() and @text == earlier.text
  }
}

// They're in the order of their lines: any reply first, and then the exports', oldest first.
pub type Notices { pub readonly shown: List<Notice> = [] }

pub fn Notices.new() -> Notices { Notices {} }

pub fn Notices.add(edit self, added: Notice) {
  claim @shown.has(added)

  // A failure only gives way to another that says the same.
  claim every earlier in old @shown {
    if earlier.kind is :failure(_) {
      @shown.has(earlier) or (added.kind is :failure(_) and added.text == earlier.text)
    }
  }

  @shown.retain(earlier => not added.replaces(earlier))
  if added.kind is :reply { @shown.insert(0, added) } else { @shown.push(added) }
}

// Clears what a key clears, if the designer had seen just the frames before `first_unseen`.
pub fn Notices.clear_seen(edit self, first_unseen: FrameNumber) {
  claim every notice in old @shown {
    @shown.has(notice)
      == (notice.kind is :success(frame) | :failure(frame) and frame >= first_unseen)
  }

  @shown.retain(notice => match notice.kind {
    :reply => false
    :success(first_frame) | :failure(first_frame) => first_frame >= first_unseen
  })
}
