// The junctions that undo and redo go to.
import ./junction { Junction }

// They're frozen because the interface's whole state is copied at each key.
pub type History { past: List<Frozen<Junction>> = [], future: List<Frozen<Junction>> = [] }

pub fn History.new() -> History { History {} }

// Call this with the junction that an edit is about to replace.
pub fn History.record(edit self, replaced: Junction) {
  @past.push(Frozen.of(replaced))
  @future.clear()
}

pub fn History.undo(edit self, current: Junction) -> Junction? {
  earlier = try @past.pop()
  @future.push(Frozen.of(current))
  earlier.value
}

pub fn History.redo(edit self, current: Junction) -> Junction? {
  later = try @future.pop()
  @past.push(Frozen.of(current))
  later.value
}
