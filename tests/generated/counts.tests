// Checks advice with a count against the same advice without one, on made-up schemas and documents.

import json { Tree }
import misplaced { Advice, Location, Schema, Suggestion }
import random { Rng }
import /core/samples { tree }
import /tests/helpers/checks { expect_full_report, ranked_moves }
import /tests/helpers/inventor { reordered }
import /tests/helpers/worlds { World, worlds_for }
import /tests/models/advice { Ranked }

// Each of its names is in a part of its own, so that their order can be changed.
fn section_of_parts(edit rng: Rng, depth: Int) -> Tree {
  var parts: List<Tree> = [tree(`{"type":"object"}`)]
  for name in ["cat", "cot", "bat", "bot"] {
    if rng.below(3) == 0 { continue }
    rules = if depth > 0 and rng.below(2) == 0 {
      section_of_parts(edit rng, depth - 1)
    } else {
      tree(`{"type":"integer"}`)
    }

    parts.push(json.from_members([("properties", json.from_members([(name, rules)]))]))
  }

  json.from_members([("allOf", :list(parts))])
}

// Its keys have ties, and compete for the places in missing sections.
fn tangled_world(edit rng: Rng) -> World {
  root = section_of_parts(edit rng, 2)
  var document = json.from_members([])
  for name in ["cit", "bit", "cax", "xat", "xot", "box"] {
    if rng.below(2) == 0 {
      _ = document.put(name, tree(if rng.below(4) == 0 { `{}` } else { "1" }))
    }
  }

  World { root, document, max_distance: 2, advice: misplaced.advise(Schema.of(root), document, 2) }
}

// The world's own advice is without the count.
data Trial { world: World, count: Size, short: Advice }

fn trials_for(seed: u32) -> List<Trial> {
  var rng = random.new(seed)
  worlds = worlds_for(seed) + List.filled_by(10, _ => tangled_world(edit rng))
  worlds.filter(world => world.advice.suggestions.size > 1).map(world => {
    count = rng.below(5)
    short = misplaced.advise(Schema.of(world.root), world.document, world.max_distance, count)
    Trial { world, count, short }
  })
}

fn move_of(key: Location, suggestion: Suggestion) -> Ranked? {
  ranked_moves(suggestion).first_where(each => each.move.source == key)
}

fn shown_moves(advice: Advice) -> Set<Ranked> { Set.of(advice.suggestions.flat_map(ranked_moves)) }

test "a count only takes suggestions away, and each key says how many" (seed: u32) {
  for Trial { world, short, .. } in trials_for(seed) {
    full = world.advice
    expect short.suggestions == full.suggestions.filter(each => short.suggestions.has(each))
    expect short.clear_suggestions() == full.clear_suggestions()
    expect short.unknown_keys.size == full.unknown_keys.size
    for position, key in short.unknown_keys {
      before = full.unknown_keys[position]
      expect key.location == before.location and key.obstacles == before.obstacles
      expect before.left_out == 0
      expect key.choices.size + key.left_out == before.choices.size
      expect short.suggestions_for(key) == full.suggestions_for(before)[..key.choices.size]
      expect short.suggestions_for(key)
        == short.suggestions.filter(each => move_of(key.location, each) is not none)
    }

    expect_full_report(short)
  }
}

// Adds to the moves until there's none left that's as good for the same key, or `is_linked`.
fn with_those_as_good(
  full: Advice,
  take kept: Set<Ranked>,
  is_linked: fn(Ranked, Ranked) -> Bool,
) -> Set<Ranked> {
  loop {
    more = Set.of(shown_moves(full).keys().filter(other => kept.any(each => {
      other.move.source == each.move.source and other.rank <= each.rank or is_linked(each, other)
    })))

    if more == kept { return kept }
    kept = more
  }
}

// Each key's best suggestions, and those that a tie or a shared suggestion brings with them.
fn least_to_keep(full: Advice, count: Size) -> Set<Ranked> {
  best = full.unknown_keys.flat_map(key => copy full.suggestions_for(key).first_items(count))
  bundles = full.suggestions.map(ranked_moves)
  with_those_as_good(full, Set.of(best.flat_map(ranked_moves)), (a, b) => {
    bundles.any(bundle => bundle.has(a) and bundle.has(b))
  })
}

// The same, if a destination only counts once, and all of a shared suggestion's alternatives come
// with it. No order of parts can change that.
fn most_to_keep(full: Advice, count: Size) -> Set<Ranked> {
  best = full.unknown_keys.flat_map(key => {
    own = shown_moves(full).keys().filter(each => each.move.source == key.location)
    copy own.first_items(count)
  })

  shared = full.suggestions.filter(each => each.moves.size > 1).flat_map(ranked_moves)
  with_those_as_good(full, Set.of(best), (a, b) => {
    a.goes_with(b) and shared.any(each => each.goes_with(a))
  })
}

test "each key gets its best few, and only gets more where a rule needs them" (seed: u32) {
  for Trial { world, count, short } in trials_for(seed) {
    expect shown_moves(short).has_all(least_to_keep(world.advice, max(count, 1)))
    expect most_to_keep(world.advice, max(count, 1)).has_all(shown_moves(short))

    // No destination is hidden that's as good as one that's shown.
    expect with_those_as_good(world.advice, shown_moves(short), (_, _) => false)
      == shown_moves(short)
  }
}

test "the order of parts doesn't change which destinations a count leaves" (seed: u32) {
  var rng = random.new(seed)
  for _ in 0..10 {
    World { root, document, .. } = tangled_world(edit rng)
    (one, other) = (Schema.of(root), Schema.of(reordered(edit rng, root)))
    for count in 2..=5 {
      expect shown_moves(misplaced.advise(one, document, 2, count))
        == shown_moves(misplaced.advise(other, document, 2, count))
    }
  }
}

test "the made-up counts leave some out, and meet ties and shared suggestions" {
  var shortened = 0, tied = 0, brought_along = 0, exact = 0
  trials = List.filled_by(20, seed => u32(seed)).flat_map(trials_for)
  for Trial { world, count, short } in trials.filter(trial => trial.count > 0) {
    if least_to_keep(world.advice, count) == most_to_keep(world.advice, count) { exact += 1 }
    for key in short.unknown_keys {
      ranks = short.suggestions_for(key).map(each => each.rank)
      if key.left_out > 0 { shortened += 1 }
      if ranks.size > count and ranks[count] == ranks[count - 1] { tied += 1 }
      if ranks.size > count and ranks[count] > ranks[count - 1] { brought_along += 1 }
    }
  }

  expect shortened >= 5 and tied >= 5 and brought_along >= 5

  // The two bounds usually leave just one answer.
  expect 10 * exact >= 9 * trials.count(trial => trial.count > 0)
}
