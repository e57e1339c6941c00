// The versions of a design's shapes that undo and redo go back to.
import ./setting { Setting }
import ./shape { Shape }

pub data Version { shapes: List<Shape>, held: Size? }

// A run of moves, or of steps of one setting, is undone all at once.
pub type Change = single | move | adjust(Setting)

// The interface copies this at every key, and so the versions are shared.
pub type History {
  past: List<Frozen<Version>> = [],
  future: List<Frozen<Version>> = [],
  latest: Change = :single,
}

pub fn History.new() -> History { History {} }

pub fn History.record(edit self, take before: Version, change: Change) {
  if change is :single or change != @latest { @past.push(Frozen.of(before)) }
  @future.clear()
  @latest = change
}

pub fn History.end_run(edit self) { @latest = :single }

pub fn History.undo(edit self, take current: Version) -> Version? {
  earlier = try @past.pop()
  @future.push(Frozen.of(current))
  @end_run()
  earlier.value
}

pub fn History.redo(edit self, take current: Version) -> Version? {
  later = try @future.pop()
  @past.push(Frozen.of(current))
  @end_run()
  later.value
}
