// Checks the rules in NOTES.md on made-up schemas and documents.

import json { Tree }
import misplaced { Location, Move, Schema }
import random
import /tests/helpers/checks { expect_full_report, ranked_moves }
import /tests/helpers/inventor { reordered }
import /tests/helpers/worlds { World, worlds_for }
import /tests/models/advice { Model, clashes }
import /tests/models/spots
import /tests/models/validator

fn unknown_keys(root: Tree, document: Tree) -> Set<Location> {
  Set.of(spots.unknown_keys(root, document).map(steps => Location { steps }))
}

// Returns the text of every value that isn't an object or a list, wherever it is.
fn leaves(tree: Tree) -> List<Text> {
  match tree {
    :list(items) => items.flat_map(leaves).sorted()
    :object(fields) => fields.values.flat_map(leaves).sorted()
    else => [tree.json()]
  }
}

fn expect_same_items<T: Key + Copy>(actual: [T], expected: [T]) {
  expect Set.of(actual) == Set.of(expected)
  expect actual.size == expected.size
}

test "every unknown key is reported, with just the model's destinations and ranks" (seed: u32) {
  for World { root, document, max_distance, advice } in worlds_for(seed) {
    expect_same_items(
      advice.unknown_keys.map(key => key.location),
      unknown_keys(root, document).keys(),
    )
    expect Set.of(advice.suggestions.flat_map(ranked_moves))
      == Set.of(Model(root, document, max_distance).moves)

    expect advice.suggestions.map(suggestion => suggestion.rank).is_sorted()
    for key in advice.unknown_keys {
      expect advice.suggestions_for(key)
        == advice.suggestions.filter(each => each.moves.any(move => move.source == key.location))
    }
  }
}

test "a suggestion loses no value, and leaves fewer unknown keys and no new ones" (seed: u32) {
  for World { root, document, advice, .. } in worlds_for(seed) {
    before = unknown_keys(root, document)
    for suggestion in advice.suggestions {
      mended = suggestion.applied_to(document)
      expect leaves(mended) == leaves(document)
      expect unknown_keys(root, mended)
        == before.difference(Set.of(suggestion.moves.map(move => move.source)))

      for move in suggestion.moves {
        expect move.destination.value_in(document) is none
        expect move.destination.value_in(mended) == move.source.value_in(document)
        sections =
          List.filled_by(move.destination.steps.size, size => move.destination.prefix(size))
        expect suggestion.new_section
          == sections.first_where(each => each.value_in(document) is none)
      }
    }
  }
}

test "a suggestion has every move that goes with its own, apart from those that clash" (seed: u32) {
  for World { root, document, max_distance, advice } in worlds_for(seed) {
    expected = Model(root, document, max_distance)
    expect Set.of(advice.suggestions).size == advice.suggestions.size
    for suggestion in advice.suggestions {
      shown = ranked_moves(suggestion)
      expect shown.all(each => each.goes_with(shown[0]))
      for each in expected.moves.filter(other => other.goes_with(shown[0])) {
        has_rival = shown.any(other => other != each and clashes(other.move, each.move))
        expect shown.has(each) == not has_rival
      }
    }
  }
}

test "best suggestions for one missing section differ only in moves that clash" (seed: u32) {
  for world in worlds_for(seed) {
    best = world.advice.suggestions.filter(suggestion => suggestion.rank == 1)
    for i, a in best {
      for j, b in best {
        if i == j or a.new_section is none or a.new_section != b.new_section { continue }
        expect a != b
        expect a.moves.all(move => b.moves.any(other => clashes(move, other)))
      }
    }
  }
}

test "the obstacles and the clear suggestions are just the model's" (seed: u32) {
  for World { root, document, max_distance, advice } in worlds_for(seed) {
    expected = Model(root, document, max_distance)
    obstacles = advice.unknown_keys.flat_map(key => key.obstacles.map(each => (key.location, each)))
    expect_same_items(obstacles, expected.obstacles)
    expect_same_items(advice.clear_suggestions().flat_map(ranked_moves), expected.clear_moves())
  }
}

test "the clear suggestions can all be applied, in any order" (seed: u32) {
  for World { root, document, advice, .. } in worlds_for(seed) {
    var clear = advice.clear_suggestions(), mended = copy document, rng = random.new(seed)
    rng.shuffle(edit clear)
    for suggestion in clear { mended = suggestion.applied_to(mended) }
    expect leaves(mended) == leaves(document)

    moves = clear.flat_map(suggestion => suggestion.moves)
    expect moves.all(move => move.destination.value_in(mended) == move.source.value_in(document))
    expect unknown_keys(root, mended)
      == unknown_keys(root, document).difference(Set.of(moves.map(move => move.source)))
  }
}

// Returns the required keys that `after` lacks, in each object that `before` didn't have.
fn lacked_by_new_sections(root: Tree, before: Tree, after: Tree) -> List<Location> {
  spots.all(root, after, 0)
    .filter(spot => Location { steps: spot.steps }.value_in(before) is none)
    .flat_map(spot => {
      lacked = validator.required_names(spot.rules).filter(name => spot.value.get(name) is none)
      lacked.map(name => Location { steps: spot.steps + [:key(name)] })
    })
}

test "the clear suggestions never create a section that lacks a required key" (seed: u32) {
  for World { root, document, advice, .. } in worlds_for(seed) {
    var mended = copy document
    for suggestion in advice.clear_suggestions() {
      mended = suggestion.applied_to(mended)
      expect lacked_by_new_sections(root, document, mended) == []
    }
  }
}

test "a suggestion names just the keys that its new sections lack, in order" (seed: u32) {
  for World { root, document, advice, .. } in worlds_for(seed) {
    for suggestion in advice.suggestions {
      on_the_way = suggestion.moves.flat_map(move => {
        List.filled_by(move.destination.steps.size, size => move.destination.prefix(size))
      })

      lacked = lacked_by_new_sections(root, document, suggestion.applied_to(document))
      expect suggestion.missing_keys
        == lacked.sorted_by(key => on_the_way.find(key.parent()) else panic("a move created it"))
    }
  }
}

test "a value in the way of a key's best section never goes unmentioned" (seed: u32) {
  for World { root, document, max_distance, advice } in worlds_for(seed) {
    schema = Schema.of(root)
    for suggestion in advice.suggestions.filter(each => each.rank == 1) {
      section = suggestion.new_section else continue
      var blocked = copy document
      _ = blocked.put("heading", :null)
      blocked =
        Move { source: Location {}.member("heading"), destination: section }.applied_to(blocked)

      after = misplaced.advise(schema, blocked, max_distance)
      for position, key in after.unknown_keys {
        if not suggestion.moves.any(move => move.source == key.location) { continue }

        // A likelier place may have been ruled out already.
        earlier = advice.unknown_keys[position].obstacles
        expect key.obstacles.any(each => each.reason == :blocked_by(section) or earlier.has(each))
      }
    }
  }
}

test "the order of parts or patterns changes no unknown key, destination or rank" (seed: u32) {
  var rng = random.new(seed)
  for World { root, document, max_distance, advice } in worlds_for(seed) {
    other = misplaced.advise(Schema.of(reordered(edit rng, root)), document, max_distance)
    expect other.unknown_keys.map(key => (key.location, Set.of(key.obstacles)))
      == advice.unknown_keys.map(key => (key.location, Set.of(key.obstacles)))

    expect Set.of(other.suggestions.flat_map(ranked_moves))
      == Set.of(advice.suggestions.flat_map(ranked_moves))
  }
}

test "under each key, the report has every destination and no line twice" (seed: u32) {
  for world in worlds_for(seed) { expect_full_report(world.advice) }
}

test "the made-up documents have shared suggestions, ties, lesser choices and obstacles" {
  all = (worlds_for(1) + worlds_for(2)).map(world => world.advice)
  expect all.count(advice => advice.suggestions.any(each => each.moves.size > 1)) >= 5
  expect all.count(advice => advice.suggestions.any(each => each.rank > 2)) >= 5
  expect all.count(advice => advice.unknown_keys.any(key => key.obstacles.size > 0)) >= 5
  expect all.count(advice => advice.unknown_keys.any(key => {
    advice.suggestions_for(key).count(each => each.rank == 1) > 1
  })) >= 5
}

test "they also have each kind of obstacle, and best suggestions that are and aren't clear" {
  all = List.filled_by(50, seed => u32(seed)).flat_map(worlds_for).map(world => world.advice)
  obstacles = all.flat_map(advice => advice.unknown_keys.flat_map(key => key.obstacles))
  expect obstacles.count(each => each.reason is :does_not_fit) >= 5
  expect obstacles.count(each => each.reason is :blocked_by(at) and at == each.destination) >= 5
  expect obstacles.count(each => each.reason is :blocked_by(at) and at != each.destination) >= 5

  clear = all.flat_map(advice => advice.clear_suggestions())
  expect clear.count(each => each.moves.size > 1) >= 5
  expect all.sum(advice => advice.suggestions.count(each => each.rank == 1)) >= clear.size + 5

  // Some are incomplete, in one section or in several.
  lacked = all.flat_map(advice => advice.suggestions.map(each => each.missing_keys))
  expect lacked.count(keys => keys.size == 1) >= 5
  expect lacked.count(keys => keys.any(key => key.parent() != keys[0].parent())) >= 5
}

// Whether the key is in an object with patterns, and is only known by those.
fn is_known_by_pattern(parts: validator.Parts, name: Str) -> Bool {
  not validator.declared_names(parts).has(name)
    and parts.all(part => part.get("additionalProperties") is none)
}

test "and moves to new entries, to keys with several parts, and to objects with several" {
  var entries = 0, shared_keys = 0, shared_objects = 0
  for World { root, document, advice, .. } in List
      .filled_by(50, seed => u32(seed))
      .flat_map(worlds_for) {
    for suggestion in advice.suggestions {
      move = suggestion.moves[0]
      :key(name) = move.destination.steps[move.destination.steps.size - 1] else panic("it's a key")
      for spot in spots.all(root, suggestion.applied_to(document), 0) {
        if spot.steps != move.destination.parent().steps { continue }
        if is_known_by_pattern(spot.rules, name) { entries += 1 }
        if (validator.member_rules(spot.rules, name) else []).size > 1 { shared_keys += 1 }
        if spot.rules.count(validator.lists_keys) > 1 { shared_objects += 1 }
      }
    }
  }

  expect entries >= 5 and shared_keys >= 5 and shared_objects >= 5
}
