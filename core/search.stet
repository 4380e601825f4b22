// Finds every destination that an unknown key could have been meant for.

part proofs/search

import json { Tree }
import ./dictionary { Dictionary }
import ./edits { is_vacant, value_at }
import ./guesses { Guesses, Match, Matcher, are_true }
import ./locations { Location, Step }
import ./outlines { Outline, is_unknown_key }
import ./pairings { Wish }
import ./places { Finder, Place }
import ./records { RecordIndex }
import ./schemas { Schema }
import ./scores { Score }

internal data Candidate { destination: Location, new_section: Location?, score: Score }

// A place that a key's name points to, but that can't be suggested.
pub data Obstacle { destination: Location, reason: Reason }

pub type Reason =
  | blocked_by(Location)  // The value here, at the destination or on the way, would be overwritten.
  | does_not_fit

// What was found for one unknown key. Of the places that have been tried, `cheapest` is the lowest
// cost for the key alone, and `best` is the best score with its neighbors. Its likeliest places are
// those that equal either, and `obstacles` has the ones that were ruled out.
internal data Finding {
  source: Location,
  candidates: List<Candidate> = [],
  obstacles: List<(Obstacle, Score)> = [],
  cheapest: Int? = none,
  best: Score? = none,
}

// Returns a finding for each unknown key, in the order written.
internal fn find_all(schema: Schema, document: Tree, max_distance: Size) -> List<Finding> {
  claim every steps: List<Step> {
    if is_unknown_key(schema, document, steps) {
      any finding in result { finding.source.steps == steps }
    }
  }

  claim every i in 0..result.size, j in 0..i { result[i].source.steps != result[j].source.steps }
  claim every finding in result { is_sound(schema, document, finding) }

  outline = Outline(schema, document)
  var findings = outline.strays.map(stray => Finding { source: outline.stray_location(stray) })
  var dictionary = Dictionary(schema), index = RecordIndex(schema)
  var finder = Finder(schema, outline, max_distance)

  keys = List
    .filled_by(outline.strays.size, key => key)
    .filter(key => not is_editors_schema_line(findings[key].source, outline.strays[key].value))

  for owner, neighbors in keys.group_by(key => outline.strays[key].owner) {
    invariant are_right(schema, document, outline, findings)
    invariant identical(finder.schema, schema) and identical(finder.outline, outline)

    guesses = Guesses(edit dictionary, edit index, outline.strays, neighbors)
    if guesses.is_empty() { continue }

    var matcher = Matcher(guesses, schema, dictionary, index, outline.strays)
    for place in finder.near(owner, section => matcher.has_match_in(section)) {
      try_place(
        edit findings,
        document,
        place,
        matcher.matches_in(place.section),
        proof_only(schema),
        proof_only(outline),
      )
    }
  }

  findings
}

// An editor's line that says where the schema is isn't a setting. It's reported, but it's left out
// of the search, so it gets no suggestion or obstacle, and backs up no neighbor.
fn is_editors_schema_line(key: Location, value: Tree) -> Bool {
  key.steps is [:key("$schema")] and value is :text(_)
}

// Tries a group of neighbors at one place.
fn try_place(
  edit findings: [Finding],
  document: Tree,
  place: Place,
  matches: [Match],
  schema: ProofOnly<Schema>,
  outline: ProofOnly<Outline>,
) {
  proved require outline.describes(schema, document)
  proved require are_right(schema, document, outline, findings)
  proved require schema.section_at(place.location.steps) == some(place.section)
  proved require are_true(schema, outline.strays, place.section, matches)
  proved require may_move(document, outline, matches)
  claim are_right(schema, document, outline, findings)

  // Two keys that want the same name can't both go, and nor does one key count twice. A section
  // that has a value in its way is weighed as if it were just missing.
  present = place.location.value_in(document)
  wishes = matches.filter_map(each => {
    if each.suits(present) { Wish { key: each.key, name: each.name } } else { none }
  })

  together = pairings.most_at_once(wishes)
  for each in matches {
    invariant are_right(schema, document, outline, findings)

    company = if each.suits(present) { together } else { 1 }
    score = Score { name_cost: each.name_cost, distance: place.distance, company }
    destination = place.location.member(each.name)
    obstacle = obstacle_at(document, destination, each.fits)
    findings[each.key].note(score, obstacle)
    if obstacle is none {
      candidate = Candidate { destination, new_section: place.new_section, score }
      findings[each.key].candidates.push(candidate)
    }
  }
}

// Every candidate has to get past this.
fn obstacle_at(document: Tree, destination: Location, fits: Bool) -> Obstacle? {
  claim (result is none) == (fits and is_vacant(document, destination.steps))

  if edits.blocker(document, destination) is some(blocker) {
    return Obstacle { destination, reason: :blocked_by(blocker) }
  }

  if fits { none } else { Obstacle { destination, reason: :does_not_fit } }
}

// An obstacle is only worth mentioning if it's at one of the key's likeliest places.
fn Finding.note(edit self, score: Score, obstacle: Obstacle?) {
  claim @source == old @source and @candidates == old @candidates

  cheapest = min(@cheapest else score.cost_alone(), score.cost_alone())
  best = if @best is some(earlier) and not score.beats(earlier) { earlier } else { score }
  if @cheapest != cheapest or @best != best {
    @obstacles.retain(((_, other)) => is_likeliest(other, cheapest, best))
  }

  @cheapest = cheapest
  @best = best
  if obstacle is some(found) and is_likeliest(score, cheapest, best) {
    @obstacles.push((found, score))
  }
}

fn is_likeliest(score: Score, cheapest: Int, best: Score) -> Bool {
  score.cost_alone() == cheapest or not best.beats(score)
}

// Whether the destination is vacant, the schema knows it, and the value at `source` fits there.
internal spec fn can_go(
  schema: Schema,
  document: Tree,
  source: [Step],
  destination: [Step],
) -> Bool {
  is_vacant(document, destination)
    and schema.shape_at(destination) is some(shape)
    and value_at(document, source) is some(value)
    and schema.verdict(value, shape) == some(true)
}

// Whether the steps lead to a string that's named `$schema`, at the top of the document.
internal spec fn is_schema_line(document: Tree, steps: [Step]) -> Bool {
  steps == [:key("$schema")] and value_at(document, steps) is some(:text(_))
}

internal spec fn is_sound(schema: Schema, document: Tree, finding: Finding) -> Bool {
  is_unknown_key(schema, document, finding.source.steps) and every candidate in finding.candidates {
    not is_schema_line(document, finding.source.steps)
      and can_go(schema, document, finding.source.steps, candidate.destination.steps)
  }
}
