// The reviews that Undo and Redo can bring back.
import extra/undo
import ./rules/review { Review }

pub type Direction = back | forward

const most_steps = 50

var history = undo.History<Review?>.new(max_steps: most_steps)

pub fn can_step(direction: Direction) -> Bool {
  match direction {
    :back => @history.can_undo()
    :forward => @history.can_redo()
  }
}

// Returns false, and leaves the review alone, if there's no step to take.
pub fn step(direction: Direction, edit review: Review?) -> Bool {
  match direction {
    :back => @history.undo(edit review)
    :forward => @history.redo(edit review)
  }
}

pub fn record(take before: Review?) { @history.record(before) }

pub fn forget() { @history.clear() }
