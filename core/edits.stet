// Moves a value within a document, and refuses to overwrite another.

import json { Tree }
import ./locations { Location, Step, child }

// Takes the member at `source` out of its object, and adds it as the last member of another or the
// same one. Any object that's missing on the way to `destination` is created.
pub data Move { source: Location, destination: Location }

pub type EditError =
  | nothing_to_move(Location)
  | blocked_by(Location)  // The value here would be lost, or has no room for the one that's moved.

pub EditError is Shown {
  fn text(self) -> Text {
    match self {
      :nothing_to_move(source) => "there's no key to move at {source}"
      :blocked_by(blocker) => "the value at {blocker} is in the way"
    }
  }
}

// Returns the document with the move made.
pub fn Move.applied_to(self, take document: Tree) -> Tree fails EditError {
  spec source = @source.steps
  spec destination = @destination.steps

  // A key can always be moved to a vacant place outside itself, and never anywhere else.
  claim succeeds
    == (is_member(old document, source)
      and is_vacant(old document, destination)
      and not leads_to(source, destination))

  // Nothing was at the destination, and now the value is there instead of at the source.
  claim if succeeds { value_at(old document, destination) is none }
  claim if succeeds {
    value_at(result, destination) == value_at(old document, source)
  }

  claim if succeeds { value_at(result, source) is none }

  // Every other value stays where it was, and only changes if the move is from or into it.
  claim if succeeds {
    every other: List<Step> {
      if value_at(old document, other) is some(value) and not leads_to(source, other) {
        value_at(result, other) is some(kept)
          and (kept == value or leads_to(other, source) or leads_to(other, destination))
      }
    }
  }

  // Nothing appears or changes anywhere else, and what's new on the way is a section.
  claim if succeeds {
    every other: List<Step> {
      if are_apart(other, source) and are_apart(other, destination) {
        value_at(result, other) == value_at(old document, other)
      }
    }
  }

  claim if succeeds {
    every other: List<Step> { is_old_or_added(old document, result, other, destination) }
  }

  // So it leaves room for other moves.
  claim if succeeds {
    every other: List<Step> {
      if is_vacant(old document, other)
          and not leads_to(source, other)
          and are_apart(other, destination) {
        is_vacant(result, other)
      }
    }
  }

  if starts_with(@destination.steps, @source.steps) { fail :blocked_by(@source) }
  if blocker(document, @destination) is some(location) { fail :blocked_by(location) }

  proof passes_through(document, destination, source)  // So the source isn't in the destination.

  var value = take_out(edit document, @source.steps) else fail :nothing_to_move(@source)
  put_in(edit document, @destination.steps, edit value)
  document
}

fn starts_with(steps: [Step], start: [Step]) -> Bool { steps.first_items(start.size) == start }

// Returns where the value is that keeps a new one from being added at `destination`, or none if
// that place is vacant. Only objects are ever added to or created, so a list that lacks an item on
// the way is a blocker too.
internal fn blocker(document: Tree, destination: Location) -> Location? {
  claim (result is none) == is_vacant(document, destination.steps)

  destination.prefix(try blocker_depth(document, destination.steps))
}

// allow(deep-input): it goes one level down a document for each step.
fn blocker_depth(tree: Tree, steps: [Step]) -> Size? {
  claim terminates
  claim (result is none) == is_vacant(tree, steps)
  claim if result is none { value_at(tree, steps) is none }

  [step, ..] = steps else return 0
  if child(tree, step) is some(inner) { return 1 + try blocker_depth(inner, steps[1..]) }
  if tree is :object(_) and steps.all(each => each is :key(_)) { none } else { 0 }
}

// allow(deep-input): it goes one level down a document for each step.
fn take_out(edit tree: Tree, steps: [Step]) -> Tree? {
  claim terminates
  claim (result is not none) == is_member(old tree, steps)
  claim if result is not none {
    result == value_at(old tree, steps) and value_at(tree, steps) is none
  }

  claim if result is not none {
    every other: List<Step> {
      leads_to(steps, other) or is_kept(old tree, tree, other, steps)
    }
  }

  claim if result is not none {
    every other: List<Step> {
      if not leads_to(steps, other) and is_vacant(old tree, other) { is_vacant(tree, other) }
    }
  }

  claim if result is not none {
    every other: List<Step> {
      if are_apart(other, steps) or value_at(old tree, other) is none {
        value_at(tree, other) == value_at(old tree, other)
      }
    }
  }

  match steps {
    [] => none
    [:key(name)] => tree.remove(name)
    [:key(name), ..] => {
      // `edit_at` would take a key of digits for an index.
      if tree is not :object(_) { return none }
      try tree.edit_at([name], inner => take_out(edit inner, steps[1..]))
    }
    [:index(index), ..] => {
      :list(items) = edit tree else return none
      edit item = try items.get(index)
      take_out(edit item, steps[1..])
    }
  }
}

// Leaves a null in `value`. It's passed with `edit` since a closure can't take it without a copy.
// allow(deep-input): it goes one level down a document for each step.
fn put_in(edit tree: Tree, steps: [Step], edit value: Tree) {
  claim terminates
  claim if is_vacant(old tree, steps) { value_at(tree, steps) == some(old value) }
  claim if is_vacant(old tree, steps) {
    every other: List<Step> { is_kept(old tree, tree, other, steps) }
  }

  claim if is_vacant(old tree, steps) {
    every other: List<Step> {
      if are_apart(other, steps) { value_at(tree, other) == value_at(old tree, other) }
    }
  }

  claim if is_vacant(old tree, steps) {
    every other: List<Step> { is_old_or_added(old tree, tree, other, steps) }
  }

  claim if is_vacant(old tree, steps) {
    every other: List<Step> {
      if are_apart(other, steps) and is_vacant(old tree, other) { is_vacant(tree, other) }
    }
  }

  match steps[0] {
    :key(name) => if tree.get(name) is none {
      _ = tree.put(name, wrapped(replace(edit value, :null), steps[1..]))
    } else {
      _ = tree.edit_at([name], inner => put_in(edit inner, steps[1..], edit value))
    }
    :index(index) => {
      :list(items) = edit tree else panic("the destination is vacant")
      put_in(edit items[index], steps[1..], edit value)
    }
  }
}

// Returns new objects, one inside the other, with `value` at the end of `steps`.
// allow(deep-input): it goes one level down a document for each step.
fn wrapped(take value: Tree, steps: [Step]) -> Tree {
  claim terminates
  claim value_at(result, steps) == some(old value)
  claim every other: List<Step> {
    leads_to(other, steps) or leads_to(steps, other) or value_at(result, other) is none
  }

  claim every other: List<Step> {
    if leads_to(other, steps) and other.size < steps.size {
      value_at(result, other) is some(:object(_))
    }
  }

  claim every other: List<Step> {
    if are_apart(other, steps) and every step in other { step is :key(_) } {
      is_vacant(result, other)
    }
  }

  [step, ..] = steps else return value
  :key(name) = step else panic("a vacant destination only lacks objects")
  json.from_members([(name, wrapped(value, steps[1..]))])
}

// The claims above are written in terms of these definitions, which are never compiled.

// Whether `steps` ends at or inside the value that `start` ends at.
internal spec fn leads_to(start: [Step], steps: [Step]) -> Bool {
  start.size <= steps.size and steps[..start.size] == start
}

// Whether neither place is at or inside the other.
internal spec fn are_apart(a: [Step], b: [Step]) -> Bool {
  not leads_to(a, b) and not leads_to(b, a)
}

internal spec fn value_under(tree: Tree, step: Step) -> Tree? {
  match step {
    :key(name) => tree.member_named(name)
    :index(index) => if tree is :list(items) and index < items.size {
      some(items[index])
    } else {
      none
    }
  }
}

internal spec fn value_at(tree: Tree, steps: [Step]) -> Tree? {
  decreases steps.size

  if steps.size == 0 { return some(tree) }
  inner = value_under(tree, steps[0]) else return none
  value_at(inner, steps[1..])
}

// Whether the steps lead to an object that lacks the next key, with only keys after that.
internal spec fn is_vacant(tree: Tree, steps: [Step]) -> Bool {
  decreases steps.size

  if steps.size == 0 { return false }
  if value_under(tree, steps[0]) is some(inner) { return is_vacant(inner, steps[1..]) }
  tree is :object(_) and every step in steps { step is :key(_) }
}

// Whether the steps lead to a member of an object.
internal spec fn is_member(tree: Tree, steps: [Step]) -> Bool {
  steps.last() is some(:key(_)) and value_at(tree, steps) is not none
}

// Whether any value at `steps` is still there, and is the same unless `changed` is inside it.
internal spec fn is_kept(before: Tree, after: Tree, steps: [Step], changed: [Step]) -> Bool {
  value = value_at(before, steps) else return true
  value_at(after, steps) is some(kept) and (kept == value or leads_to(steps, changed))
}

// Whether any new value at `steps` is at or inside `added`, or is a section on the way there.
internal spec fn is_old_or_added(before: Tree, after: Tree, steps: [Step], added: [Step]) -> Bool {
  value = value_at(after, steps) else return true
  value_at(before, steps) is not none
    or leads_to(added, steps)
    or leads_to(steps, added) and value is :object(_)
}

// Whether `Move.applied_to` would succeed.
internal spec fn is_possible(move: Move, document: Tree) -> Bool {
  is_member(document, move.source.steps)
    and is_vacant(document, move.destination.steps)
    and not leads_to(move.source.steps, move.destination.steps)
}

// Whether the move is neither from nor to a place that's at, inside or around `steps`.
internal spec fn avoids(move: Move, steps: [Step]) -> Bool {
  are_apart(steps, move.source.steps) and are_apart(steps, move.destination.steps)
}

// Whether no move touches another's source or destination.
internal spec fn are_independent(moves: [Move]) -> Bool {
  every i in 0..moves.size, j in 0..moves.size {
    i == j
      or avoids(moves[i], moves[j].source.steps) and avoids(moves[i], moves[j].destination.steps)
  }
}

internal proof fn passes_through(tree: Tree, start: [Step], steps: [Step]) {
  decreases start.size
  claim if leads_to(start, steps) and value_at(tree, steps) is not none {
    value_at(tree, start) is not none
  }

  if start.size > 0 and steps.size > 0 and value_under(tree, start[0]) is some(inner) {
    passes_through(inner, start[1..], steps[1..])
  }
}

internal proof fn one_step_further(tree: Tree, steps: [Step], step: Step) {
  decreases steps.size
  claim if value_at(tree, steps) is some(outer) {
    value_at(tree, steps + [step]) == value_under(outer, step)
  }

  if steps.size > 0 and value_under(tree, steps[0]) is some(inner) {
    one_step_further(inner, steps[1..], step)
  }
}
