// Moves a value within a document, and refuses to overwrite another.

import json { Tree }
import ./locations { Location, Step, child }

// Takes the member at `source` out of its object, and adds it as the last member of another or the
// same one. Any object that's missing on the way to `destination` is created.
pub data Move { source: Location, destination: Location }

pub type EditError =
  | nothing_to_move(Location)
  | blocked_by(Location)  // The value here would be lost, or has no room for the one that's moved.

pub EditError is Shown {
  fn text(self) -> Text {
    match self {
      :nothing_to_move(source) => "there's no key to move at {source}"
      :blocked_by(blocker) => "the value at {blocker} is in the way"
    }
  }
}

// Returns the document with the move made.
pub fn Move.applied_to(self, take document: Tree) -> Tree fails EditError {
  if @destination.steps.size >= @source.steps.size
      and @destination.steps[..@source.steps.size] == @source.steps {
    fail :blocked_by(@source)
  }

  if blocker(document, @destination) is some(location) { fail :blocked_by(location) }

  value = take_out(edit document, @source.steps) else fail :nothing_to_move(@source)
  put_in(edit document, @destination.steps, value)
  document
}

// Returns where the value is that keeps a new one from being added at `destination`, or none if
// that place is vacant. Only objects are ever added to or created, so a list that lacks an item on
// the way is a blocker too.
internal fn blocker(document: Tree, destination: Location) -> Location? {
  destination.prefix(try blocker_depth(document, destination.steps))
}

fn blocker_depth(tree: Tree, steps: [Step]) -> Size? {
  [step, ..] = steps else return 0
  if child(tree, step) is some(inner) { return 1 + try blocker_depth(inner, steps[1..]) }
  if tree is :object(_) and steps.all(each => each is :key(_)) { none } else { 0 }
}

fn take_out(edit tree: Tree, steps: [Step]) -> Tree? {
  match steps {
    [] => none
    [:key(name)] => tree.remove(name)
    [:key(name), ..] => try tree.edit_at([name], inner => take_out(edit inner, steps[1..]))
    [:index(index), ..] => {
      :list(items) = edit tree else return none
      edit item = try items.get(index)
      take_out(edit item, steps[1..])
    }
  }
}

fn put_in(edit tree: Tree, steps: [Step], take value: Tree) {
  match steps[0] {
    :key(name) => if tree.get(name) is none {
      _ = tree.put(name, wrapped(value, steps[1..]))
    } else {
      _ = tree.edit_at([name], inner => put_in(edit inner, steps[1..], value))
    }
    :index(index) => {
      :list(items) = edit tree else panic("the destination is vacant")
      put_in(edit items[index], steps[1..], value)
    }
  }
}

// Returns new objects, one inside the other, with `value` at the end of `steps`.
fn wrapped(take value: Tree, steps: [Step]) -> Tree {
  [step, ..] = steps else return value
  :key(name) = step else panic("a vacant destination only lacks objects")
  json.from_members([(name, wrapped(value, steps[1..]))])
}
