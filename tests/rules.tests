// Checks the rules in NOTES.md on made-up schemas and documents.

import json { Tree }
import misplaced { Location, Move }
import random
import ./model { Ranked }
import ./spots
import ./worlds { World, worlds_for }

fn unknown_keys(root: Tree, document: Tree) -> Set<Location> {
  Set.of(spots.unknown_keys(root, document).map(steps => Location { steps }))
}

// Returns the text of every value that isn't an object or a list, wherever it is.
fn leaves(tree: Tree) -> List<Text> {
  match tree {
    :list(items) => items.flat_map(leaves).sorted()
    :object(fields) => fields.values.flat_map(leaves).sorted()
    else => [tree.json()]
  }
}

test "every unknown key is reported, with just the model's destinations and ranks" (seed: u32) {
  for World { root, document, max_distance, advice } in worlds_for(seed) {
    expected_keys = unknown_keys(root, document)
    expect Set.of(advice.unknown_keys.map(key => key.location)) == expected_keys
    expect advice.unknown_keys.size == expected_keys.size

    shown = advice.suggestions.flat_map(suggestion => suggestion.moves.map(move => {
      Ranked {
        source: move.source.steps,
        destination: move.destination.steps,
        rank: suggestion.rank,
      }
    }))

    expect Set.of(shown) == model.ranked_moves(root, document, max_distance)
    expect advice.suggestions.map(suggestion => suggestion.rank).is_sorted()
    for key in advice.unknown_keys {
      expect advice.suggestions_for(key)
        == advice.suggestions.filter(each => each.moves.any(move => move.source == key.location))
    }
  }
}

test "a suggestion loses no value, and leaves fewer unknown keys and no new ones" (seed: u32) {
  for World { root, document, advice, .. } in worlds_for(seed) {
    before = unknown_keys(root, document)
    for suggestion in advice.suggestions {
      mended = suggestion.applied_to(document)
      expect leaves(mended) == leaves(document)
      expect unknown_keys(root, mended)
        == before.difference(Set.of(suggestion.moves.map(move => move.source)))

      for move in suggestion.moves {
        expect move.destination.value_in(document) is none
        expect move.destination.value_in(mended) == move.source.value_in(document)
        sections =
          List.filled_by(move.destination.steps.size, size => move.destination.prefix(size))
        expect suggestion.new_section
          == sections.first_where(each => each.value_in(document) is none)
      }
    }
  }
}

fn clashes(a: Move, b: Move) -> Bool {
  depth = min(a.destination.steps.size, b.destination.steps.size)
  a.source == b.source or a.destination.steps[..depth] == b.destination.steps[..depth]
}

test "best suggestions for one missing section differ only in moves that clash" (seed: u32) {
  for world in worlds_for(seed) {
    best = world.advice.suggestions.filter(suggestion => suggestion.rank == 1)
    for i, a in best {
      for j, b in best {
        if i == j or a.new_section is none or a.new_section != b.new_section { continue }
        expect a != b
        expect a.moves.all(move => b.moves.any(other => clashes(move, other)))
      }
    }
  }
}

test "the clear suggestions can all be applied, in any order" (seed: u32) {
  for World { document, advice, .. } in worlds_for(seed) {
    var clear = advice.clear_suggestions(), mended = copy document, rng = random.new(seed)
    rng.shuffle(edit clear)
    for suggestion in clear { mended = suggestion.applied_to(mended) }
    expect leaves(mended) == leaves(document)
  }
}

test "the made-up documents have shared suggestions, ties, lesser choices and obstacles" {
  all = (worlds_for(1) + worlds_for(2)).map(world => world.advice)
  expect all.count(advice => advice.suggestions.any(each => each.moves.size > 1)) >= 5
  expect all.count(advice => advice.suggestions.any(each => each.rank > 2)) >= 5
  expect all.count(advice => advice.unknown_keys.any(key => key.obstacles.size > 0)) >= 5
  expect all.count(advice => advice.unknown_keys.any(key => {
    advice.suggestions_for(key).count(each => each.rank == 1) > 1
  })) >= 5
}
