// Reads a pattern as ECMAScript does with its `u` flag, but lets any punctuation be escaped.

part of patterns

// A counted repeat is written out in full. This is how many instructions those can add to a
// pattern, at two for a character or a class.
const max_copied = 20_000

const last_code_point = 0x10ffff
const digits: CharSet = [(0x30, 0x39)]
const word_chars: CharSet = [(0x30, 0x39), (0x41, 0x5a), (0x5f, 0x5f), (0x61, 0x7a)]
const line_ends: CharSet = [(0x0a, 0x0a), (0x0d, 0x0d), (0x2028, 0x2029)]

const spaces: CharSet = [
  (0x09, 0x0d),
  (0x20, 0x20),
  (0xa0, 0xa0),
  (0x1680, 0x1680),
  (0x2000, 0x200a),
  (0x2028, 0x2029),
  (0x202f, 0x202f),
  (0x205f, 0x205f),
  (0x3000, 0x3000),
  (0xfeff, 0xfeff),
]

// Returns none if the pattern is ill-formed or isn't supported.
internal fn Pattern.parse(source: Str) -> Pattern? { compiled(source, keeps_counts: true) }

// Returns a short pattern that matches all that this one does, with `*` or `+` for each count.
fn Pattern.without_counts(self) -> Pattern {
  compiled(@source, keeps_counts: false) else panic("it was compiled with its counts")
}

fn compiled(source: Str, keeps_counts: Bool) -> Pattern? {
  any_text: List<Instruction> = [:fork(3), :one_of(Frozen.of(all_but([]))), :jump(-2)]
  var compiler = Compiler { rest: source, keeps_counts, code: any_text }
  compiler.open_group()
  while compiler.next_char() is some(c) {
    if not compiler.compile(c) { return none }
  }

  if compiler.groups.size != 1 { return none }
  _ = compiler.close_group()
  var code = compiler.code + any_text + [:accept]

  // If a match can only begin at the start, most texts are refused at their first character.
  if is_anchored(code, any_text.size) { code[0] = :jump(any_text.size) }
  Pattern { source, code }
}

fn is_anchored(code: [Instruction], start: Int) -> Bool {
  var threads = Threads(code)
  threads.add(start)
  threads.spread(is_start: false, is_end: true)
  threads.positions.all(position => code[position] is not :one_of(_))
}

// It keeps its own stack of open groups, so that no pattern is too deep for it.
type Compiler {
  rest: Str,
  keeps_counts: Bool,
  code: List<Instruction>,
  groups: List<Group> = [],
  copied: Int = 0,
}

// These are positions in the code. `exits` has the end of each branch before the current one.
type Group { start: Int, branch: Int, exits: List<Int> = [] }

// Each branch, and each piece that can be repeated, begins with a slot, which may become a fork.
const slot = Instruction.jump(1)

// Compiles what begins with `c`, and returns whether it's supported.
fn Compiler.compile(edit self, c: Char) -> Bool {
  match c {
    '^' => @code.push(:at_start)
    '$' => @code.push(:at_end)
    '|' => @add_branch()
    '(' => {
      _ = @eat("?:")
      @open_group()
    }
    ')' => return @groups.size > 1 and @repeat_from(@close_group())
    '*' | '+' | '?' | '{' | '}' | ']' => return false
    else => {
      set = match c {
        '.' => some(all_but(line_ends))
        '[' => @read_class()
        else => @read_item(c)
      }

      @code.append([slot, :one_of(Frozen.of(set else return false))])
      return @repeat_from(@code.size - 2)
    }
  }

  true
}

fn Compiler.open_group(edit self) {
  @groups.push(Group { start: @code.size, branch: @code.size + 1 })
  @code.append([slot, slot])
}

fn Compiler.add_branch(edit self) {
  edit group = @groups[@groups.size - 1]
  group.exits.push(@code.size)
  @code[group.branch] = :fork(@code.size + 1 - group.branch)
  group.branch = @code.size + 1
  @code.append([slot, slot])
}

// Returns where the group starts.
fn Compiler.close_group(edit self) -> Int {
  group = @groups.pop() else panic("a group is open")
  for exit in group.exits { @code[exit] = :jump(@code.size - exit) }
  group.start
}

// Applies any quantifier that comes next to the code from `start` on. Returns false if it can't.
fn Compiler.repeat_from(edit self, start: Int) -> Bool {
  (least, most) = @read_quantifier() else return false
  copies = most else max(least, 1)
  size = @code.size - start
  if copies == 0 { @code.truncate(start) }
  if copies > 1 {
    if copies - 1 > (max_copied - @copied) / size { return false }
    @copied += (copies - 1) * size
    piece = copy @code[start..]
    for _ in 1..copies { @code.extend(piece) }
  }

  if most is none { @code.push(:fork(1 - size)) }
  for optional in least..copies {
    position = start + optional * size
    @code[position] = :fork(@code.size - position)
  }

  true
}

// Returns the least and most repeats, which are both 1 if there's no quantifier.
fn Compiler.read_quantifier(edit self) -> (Int, Int?)? {
  var least = 0, most: Int? = none
  if @eat("+") {
    least = 1
  } else if @eat("?") {
    most = 1
  } else if @eat("\{") {
    (counts, after) = @rest.cut('}')
    @rest = try after
    (low, high) = counts.cut(',')
    least = try read_count(low)
    if high != "" { most = try read_count(high else low) }
    if least > (most else least) { return none }
    if not @keeps_counts {
      least = min(least, 1)
      most = none
    }
  } else if not @eat("*") {
    return (1, 1)
  }

  _ = @eat("?")  // A lazy repeat matches the same texts.
  (least, most)
}

fn read_count(text: Str) -> Int? { Int.of(try text.parse_digits(10)) }

fn Compiler.read_class(edit self) -> CharSet? {
  is_negated = @eat("^")
  var set: CharSet = []
  while not @eat("]") {
    low = try @read_item(try @next_char())
    if not @rest.starts_with("-]") and @eat("-") {
      first = try only_member(low)
      last = try only_member(try @read_item(try @next_char()))
      if first > last { return none }
      set.push((first, last))
    } else {
      set.extend(low)
    }
  }

  if is_negated { all_but(set) } else { set }
}

// Reads the plain character `c`, or the escape that it begins.
fn Compiler.read_item(edit self, c: Char) -> CharSet? {
  if c != '\\' { return just(Int(c)) }

  escaped = try @next_char()
  match escaped {
    'd' => digits
    'D' => all_but(digits)
    'w' => word_chars
    'W' => all_but(word_chars)
    's' => spaces
    'S' => all_but(spaces)
    'n' => just(0x0a)
    'r' => just(0x0d)
    't' => just(0x09)
    'u' => just(try @read_code_point())
    '!'..='/' | ':'..='@' | '['..='`' | '{'..='~' => just(Int(escaped))
    else => none
  }
}

// Reads what follows `\u`. The two halves of a surrogate pair are one character.
fn Compiler.read_code_point(edit self) -> Int? {
  unit = try utf16_unit(@rest)
  @rest = @rest[4..]
  if 0xd800 <= unit < 0xdc00
      and @rest.strip_prefix(`\u`) is some(after)
      and utf16_unit(after) is some(second)
      and 0xdc00 <= second < 0xe000 {
    @rest = after[4..]
    return 0x10000 + (unit - 0xd800) * 0x400 + (second - 0xdc00)
  }

  unit
}

fn utf16_unit(text: Str) -> Int? { Int(try (try text.bytes.slice(0, 4)).parse_digits(16)) }

fn Compiler.next_char(edit self) -> Char? {
  (c, size) = try @rest.bytes.decode_char(0)
  @rest = @rest[size..]
  c
}

fn Compiler.eat(edit self, prefix: Str) -> Bool {
  @rest = @rest.strip_prefix(prefix) else return false
  true
}

fn just(code_point: Int) -> CharSet { [(code_point, code_point)] }

fn only_member(set: CharSet) -> Int? {
  if set is [(first, last)] and first == last { first } else { none }
}

fn all_but(set: CharSet) -> CharSet {
  var gaps: CharSet = [], next = 0
  for (first, last) in set.sorted() {
    if next < first { gaps.push((next, first - 1)) }
    next = max(next, last + 1)
  }

  if next <= last_code_point { gaps.push((next, last_code_point)) }
  gaps
}
