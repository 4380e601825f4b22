// Gives advice on a schema and a document that are written out as JSON.

import misplaced { Advice, Schema }
import /core/samples { tree }

pub fn advice_for(schema: Str, document: Str, count: Size? = none) -> Advice {
  misplaced.advise(Schema.parse(schema), tree(document), max_suggestions: count)
}

pub fn lossy_advice_for(schema: Str, document: Str, count: Size? = none) -> Advice {
  misplaced.advise(Schema.parse_lossy(schema), tree(document), max_suggestions: count)
}

// Writes each suggestion as its rank and its moves.
pub fn summary(advice: Advice) -> Text {
  advice.suggestions
    .map(suggestion => {
      moves = suggestion.moves.map(move => "{move.source}>{move.destination}")
      "{suggestion.rank} {moves.join(" ")}"
    })
    .join("; ")
}

// Writes each suggestion as it prints.
pub fn wordings(advice: Advice) -> List<Text> { advice.suggestions.map(each => "{each}") }
