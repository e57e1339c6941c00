// The versions of a design's shapes and depths that undo and redo go back to.
import ./design { Design }
import ./fabric { Depth }
import ./setting { Setting }
import ./shape { Shape }

// A version has just the part that its step changed. `index` is a position in `other_fabrics`.
pub type Version = shapes(shapes: List<Shape>, held: Size?) | depth(index: Size, depth: Depth)

// Returns the same part, as it is now.
fn Version.current(self, design: Design, held: Size?) -> Version {
  match self {
    :shapes(_, _) => :shapes(design.shapes, held)
    :depth(index, _) => :depth(index, design.other_fabrics[index].depth)
  }
}

// A run of moves, or of steps of one setting, is undone all at once.
pub type Change = single | move | adjust(Setting) | step_depth(index: Size)

// The interface copies this at every key, and so the versions are shared.
pub type History {
  past: List<Frozen<Version>> = [],
  future: List<Frozen<Version>> = [],
  latest: Change = :single,
}

pub fn History.new() -> History { History {} }

pub fn History.record(edit self, take before: Version, change: Change) {
  if change is :single or change != @latest { @past.push(Frozen.of(before)) }
  @future.clear()
  @latest = change
}

pub fn History.end_run(edit self) { @latest = :single }

pub fn History.undo(edit self, design: Design, held: Size?) -> Version? {
  earlier = try @past.pop()
  @future.push(Frozen.of(earlier.value.current(design, held)))
  @end_run()
  earlier.value
}

pub fn History.redo(edit self, design: Design, held: Size?) -> Version? {
  later = try @future.pop()
  @past.push(Frozen.of(later.value.current(design, held)))
  @end_run()
  later.value
}
