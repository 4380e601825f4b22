// Matches the regular expressions of JSON Schema. It follows every way through a pattern at once,
// and never backtracks, so each character takes at most one visit to each instruction.

part compiling, matchsets

internal type Pattern { pub readonly source: Text, code: List<Instruction> }

// Offsets are relative, so that a piece of code can be copied.
type Instruction =
  | one_of(Frozen<CharSet>)
  | at_start
  | at_end
  | jump(Int)
  | fork(Int)  // Goes both to the next instruction and to the one at this offset.
  | accept

// The first and last code point of each range.
type CharSet = List<(Int, Int)>

// Compiles each pattern once, however often a schema repeats it.
internal type PatternCache { by_source: Map<Text, Frozen<Pattern>?> }

internal fn PatternCache.new() -> PatternCache { PatternCache { by_source: Map() } }

// Returns none if the pattern isn't supported.
internal fn PatternCache.compiled(edit self, source: Str) -> Frozen<Pattern>? {
  @by_source.get_or_insert_by(source, () => Frozen.of(try Pattern.parse(source)))
}

// Whether the pattern matches anywhere in the text.
internal fn Pattern.matches(self, text: Str) -> Bool {
  end = @code.size - 1
  var threads = Threads(@code)
  threads.add(0)
  threads.spread(is_start: true, is_end: false)
  for c in text.chars {
    if threads.is_at[end] or threads.positions.is_empty() { break }
    threads.advance(Int(c))
    threads.spread(is_start: false, is_end: false)
  }

  threads.spread(is_start: text.is_empty(), is_end: true)
  threads.is_at[end]
}

// Returns the positions of the patterns that match the text.
internal fn matching(patterns: [Frozen<Pattern>], text: Str) -> List<Int> {
  var found = List<Int>()
  for position, pattern in patterns {
    if pattern.matches(text) { found.push(position) }
  }

  found
}

// The instructions that the text so far can lead to, as both a list and a table.
type Threads { code: [Instruction], positions: List<Int> = [], is_at: List<Bool> }

fn Threads.new(code: [Instruction]) -> Threads {
  Threads { code, is_at: List.filled(code.size, false) }
}

fn Threads.add(edit self, position: Int) {
  if @is_at[position] { return }
  @is_at[position] = true
  @positions.push(position)
}

fn Threads.clear(edit self) {
  for position in @positions { @is_at[position] = false }
  @positions.clear()
}

// Adds the instructions that can be reached without reading a character.
fn Threads.spread(edit self, is_start: Bool, is_end: Bool) {
  code = @code
  var done = 0
  while done < @positions.size {
    position = @positions[done]
    done += 1
    code[position].follow(is_start, is_end, offset => @add(position + offset))
  }
}

// Moves each thread past the character, or drops it.
fn Threads.advance(edit self, code_point: Int) {
  for position in @positions { @is_at[position] = false }
  code = @code
  @positions.retain(position => code[position].reads(code_point))
  for edit position in @positions {
    position += 1
    @is_at[position] = true
  }
}

// Visits each offset that the instruction leads to without reading a character.
fn Instruction.follow(self, is_start: Bool, is_end: Bool, visit: fn(Int)) {
  match self {
    :at_start => if is_start { visit(1) }
    :at_end => if is_end { visit(1) }
    :jump(offset) => visit(offset)
    :fork(offset) => {
      visit(1)
      visit(offset)
    }
    :one_of(_) | :accept => {}
  }
}

fn Instruction.reads(self, code_point: Int) -> Bool {
  self is :one_of(set) and set.value.any(((first, last)) => first <= code_point <= last)
}
