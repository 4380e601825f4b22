import random { Rng }

fn matches(source: Str, text: Str) -> Bool {
  (Pattern.parse(source) else return false).matches(text)
}

// Each pattern comes with texts that it matches, and then texts that it doesn't.
fn expect_matches(source: Str, matched: [Str], others: [Str]) {
  expect Pattern.parse(source) is not none
  expect matched.all(text => matches(source, text))
  expect not others.any(text => matches(source, text))
}

test "a pattern matches anywhere, unless it's anchored" {
  expect_matches("", ["", "a"], [])
  expect_matches("bc", ["bc", "abcd", "bbc"], ["", "b", "BC"])
  expect_matches("^a$", ["a"], ["", "aa", "a\n", "\na"])
  expect_matches("^a|b$", ["ax", "xb"], ["xa", "bx"])
  expect_matches("$^", [""], ["a"])
  expect_matches("$", ["", "a"], [])
  expect_matches("(^|-)a", ["a", "b-a"], ["ba"])
}

test "it matches exact code points" {
  expect_matches("^\u{e9}$", ["\u{e9}"], ["e\u{301}", "\u{c9}"])
  expect_matches("^.$", ["😀", "\t", "\u{85}"], ["e\u{301}", "\n", "\r", "\u{2028}", "\u{2029}"])
  expect_matches(`^\u00E9\n\r\t$`, ["é\n\r\t"], ["enrt"])
  expect_matches(`^\ud83d\ude00+$`, ["😀😀"], ["😁"])
  expect_matches(`^[\ud83d\ude00-😂]$`, ["😁"], ["😃"])
  expect_matches(`\ud83d|\ude00`, [], ["😀"])
  expect_matches(`^\.\-\/\\\_\{\]$`, [`.-/\_{]`], [`a-/\_{]`])
}

test "digits and word characters are ASCII, but spaces aren't" {
  expect_matches(`\d`, ["0", "9"], ["/", ":", "٣"])
  expect_matches(`\w`, ["a", "z", "A", "Z", "_", "5"], ["é", "-", "@", "[", "\{"])
  expect_matches(`\s`, [" ", "\u{b}", "\u{a0}", "\u{2003}", "\u{feff}"], ["\u{85}", "\u{200b}"])
  expect_matches(`^\D\W\S$`, ["a-b", "٣é😀"], ["1-b", "aab", "a- "])
}

test "a class has ranges, escapes and negation" {
  expect_matches(`^[a-c\d_-]$`, ["a", "c", "7", "_", "-"], ["d", "A"])
  expect_matches(`^[^c-ea-d\s]$`, ["f", "😀"], ["a", "e", "\n"])
  expect_matches(`^[^\W_]$`, ["a"], ["_", "-"])
  expect_matches(`^[-.[\]^$]$`, ["-", ".", "[", "]", "^", "$"], ["a"])
  expect_matches(`^[a-c-e]$`, ["b", "-", "e"], ["d"])
  expect_matches(`[]`, [], ["", "]"])
  expect_matches(`[^]`, ["\n"], [""])
}

test "a repeat matches the same texts, greedy or lazy" {
  (quantifier, least, most) = each(
    ("*", 0, 9),
    ("+", 1, 9),
    ("?", 0, 1),
    (`{0}`, 0, 0),
    (`{2}`, 2, 2),
    (`{0,}`, 0, 9),
    (`{2,}`, 2, 9),
    (`{0,2}`, 0, 2),
    (`{2,4}`, 2, 4),
  )

  (piece, text) = each(("a", "a"), ("(ab|c)", "ab"), ("(?:ab|c)", "c"))
  source = "^{piece}{quantifier}{each("", "?")}$"
  for count in 0..7 {
    expect matches(source, text.repeat(count)) == (least <= count <= most)
  }
}

test "any other pattern is refused" {
  others = `(?=a) (?!a) (?<=a) (?<name>a) (?i)a (a)\1 \b [\b] \f \0 \x41 \p{L} \u{41} \é a*+`
  unbalanced = `(a a) a)(b [a [a- a] a{ a} \ \u12`
  bad_ranges = `[b-a] [\d-a] [a-\d] [\u+123]`
  bad_repeats = `*a a|+ a** a??? ^* a{} a{,2} a{2,1} a{+1} a{1,2,3} a{1}{2}`
  for source in each(others, unbalanced, bad_ranges, bad_repeats).words() {
    expect Pattern.parse(source) is none
  }
}

test "so is one whose repeats would write out too much" {
  expect matches(`^.{1,10001}$`, "a".repeat(10_001))
  for source in [`.{10002}`, `(a{200}){200}`, `((){999}){999}`, `a{9223372036854775807}`] {
    expect Pattern.parse(source) is none
  }

  expect Pattern.parse(`a{1,99999999999999999999}`) is none
}

test "a pattern can be long and deep" {
  expect matches("^" + "(".repeat(30_000) + "a" + ")*".repeat(30_000) + "$", "aa")
}

test "patterns that make other matchers backtrack take no longer than any" {
  source = each("^(a+)+$", "(a|aa)*b", "(a*)*b", "^(|a)+$", ".*.*.*b")
  expect Pattern.parse(source) is not none
  expect not matches(source, "a".repeat(20_000) + "!")
}

// A made-up pattern, with the start and end of each stretch of some text that it matches.
data Sample { source: Text, spans: Set<(Int, Int)> }

fn spans_where(text: Str, is_matched: fn(Int, Int) -> Bool) -> Set<(Int, Int)> {
  var spans = Set<(Int, Int)>()
  for start in 0..=text.size {
    for end in start..=text.size {
      if is_matched(start, end) { spans.add((start, end)) }
    }
  }

  spans
}

fn joined(first: Set<(Int, Int)>, second: Set<(Int, Int)>) -> Set<(Int, Int)> {
  Set.of(first.keys()
    .flat_map(a => second.filter_map(b => if a.1 == b.0 { (a.0, b.1) } else { none })))
}

fn made_up(edit rng: Rng, text: Str, depth: Int) -> Sample {
  if depth == 0 {
    pieces = [("a", "a"), ("b", "b"), (".", "abc"), ("[^a]", "bc"), ("[a-b]", "ab")]
    choice = rng.below(pieces.size + 3)
    if pieces.get(choice) is some((source, letters)) {
      return Sample {
        source,
        spans: spans_where(text, (i, j) => j == i + 1 and letters.has(text[i])),
      }
    }

    source = ["", "^", "$"][choice - pieces.size]
    spans = spans_where(text, (i, j) => {
      i == j and (source != "^" or i == 0) and (source != "$" or i == text.size)
    })

    return Sample { source, spans }
  }

  a = made_up(edit rng, text, rng.below(depth))
  b = made_up(edit rng, text, depth - 1)
  match rng.below(4) {
    0 => Sample { source: "(?:{a.source}|{b.source})", spans: a.spans.union(b.spans) }
    1 => repeated(b, text, rng.below(3), if rng.below(2) == 0 { none } else { rng.below(3) })
    else => Sample { source: a.source + b.source, spans: joined(a.spans, b.spans) }
  }
}

// With no limit on the `extra` repeats, one for each character is enough.
fn repeated(sample: Sample, text: Str, least: Int, extra: Int?) -> Sample {
  var spans = Set<(Int, Int)>(), exact = spans_where(text, (i, j) => i == j)
  for count in 0..=least + (extra else text.size) {
    if count >= least { spans.add_all(exact) }
    exact = joined(exact, sample.spans)
  }

  most = if extra is some(more) { "{least + more}" } else { "" }
  Sample { source: "({sample.source})\{{least},{most}}", spans }
}

test "a made-up pattern matches just when some stretch of the text does" (seed: u32) {
  var rng = random.new(seed)
  for _ in 0..30 {
    text = List.filled_by(rng.below(6), _ => ["a", "a", "b", "c"][rng.below(4)]).join("")
    Sample { source, spans } = made_up(edit rng, text, 1 + rng.below(4))
    expect matches(source, text) == not spans.is_empty()
    expect matches("^{source}$", text) == spans.has((0, text.size))
  }
}

fn all_parsed(sources: [Text]) -> List<Frozen<Pattern>> {
  sources.map(source => Frozen.of(Pattern.parse(source) else panic("a sample is supported")))
}

fn match_sets(sources: [Text]) -> List<List<Int>>? { MatchSets(all_parsed(sources)).sets?.sorted() }

test "only the patterns that can match the same text make a set" {
  expect match_sets([]) == [[]]
  expect match_sets(["^x-", "^/"]) == [[], [0], [1]]
  expect match_sets(["^a$", "^[a-z]"]) == [[], [0, 1], [1]]
  expect match_sets(["^$", "[^]"]) == [[0], [1]]
  expect match_sets(List.filled_by(200, n => "^key{n}-"))?.size == 201
  expect match_sets(List.filled_by(40, n => "\\.type{n}$"))?.size == 41
}

test "any twelve patterns have their sets listed, but more may not" {
  set_time_limit(120s)

  expect match_sets([`a.{30}$`, "^b"])?.size == 4
  expect match_sets(List.filled_by(12, n => "<{n}>"))?.size == 4096
  expect match_sets(List.filled_by(13, n => "<{n}>")) is none
}

fn made_up_patterns(edit rng: Rng) -> List<Frozen<Pattern>> {
  all_parsed(List.filled_by(rng.below(5), _ => {
    ["", "^"][rng.below(2)] + made_up(edit rng, "", rng.below(4)).source + ["", "$"][rng.below(2)]
  }))
}

fn expect_sets_for_texts(edit rng: Rng, patterns: [Frozen<Pattern>], sets: [List<Int>]) {
  for _ in 0..100 {
    text = List.filled_by(rng.below(6), _ => ["a", "b", "c", "\n"][rng.below(4)]).join("")
    expect sets.has(matching(patterns, text))
  }
}

test "the patterns that match a text are always one of the sets" (seed: u32) {
  var rng = random.new(seed)
  patterns = made_up_patterns(edit rng)
  expect_sets_for_texts(edit rng, patterns, MatchSets(patterns).sets else [])
}

// In each of these, no text can match the patterns for two different values of N. Most are too long
// to search, through large repeats, or through what a search has to remember.
test "up to twelve patterns that exclude each other never share a set" {
  set_time_limit(120s)

  template = each(
    `^[a-z0-9.-]{1,253}\.stageN$`,
    `^[a-z0-9.-]{1,9000}\.stageN$`,
    `[a-z]{1,253}\.stageN$`,
    `^stageN\..*a.{30}$`,
    `<N>.*=N$`,
    `^[a-z0-9.-]{1,253}-\d{N}$`,
  )

  count = each(2, 7, 12)
  sets = match_sets(List.filled_by(count, n => template.replace("N", "{n + 1}")))
  expect sets?.map(set => set.size) == [0] + List.filled(count, 1)
}

test "the sets that are listed from pairs leave out no text's patterns either" (seed: u32) {
  var rng = random.new(seed)
  patterns = made_up_patterns(edit rng)
  expect_sets_for_texts(edit rng, patterns, sets_by_pairs(patterns))
}

test "two patterns may overlap just when the search finds them in one set" (seed: u32) {
  var rng = random.new(seed)
  for pair in made_up_patterns(edit rng).chunks(2) {
    [a, b] = pair else continue
    sets = search_together(pair, max_search_steps).sets else continue
    expect may_overlap(a, b) == sets.has([0, 1])
  }
}
