// Reads a JSON Schema.

part of schemas

pub type SchemaError =
  | malformed(Location)    // The value here isn't one that JSON Schema allows.
  | unsupported(Location)  // Skipping this keyword could let through a value that doesn't fit.
  | broken_reference(Location)
  | endless_references(Location)

pub SchemaError is Shown {
  fn text(self) -> Text {
    match self {
      :malformed(at) => "the schema is malformed at {at}"
      :unsupported(at) => "the schema's keyword at {at} isn't supported"
      :broken_reference(at) => "the schema's reference at {at} leads nowhere"
      :endless_references(at) =>
        "the schema's references at {at} go in a circle, or over {max_indirection} deep"
    }
  }
}

// Strict reading refuses a keyword that can't be checked, and lossy reading skips it.
type Mode = strict | lossy

// If this returns, its caller has to do without the keyword.
fn Mode.refuse_if_strict(self, keyword: Location) fails SchemaError {
  if self == :strict { fail :unsupported(keyword) }
}

// How many references, parts and unions may lead one to the next with no object or list between
// them. They're followed by recursion, so the stack sets a limit.
const max_indirection = 200

table BoundKeyword | inclusive: Str | exclusive: Str     | side: Int {
  minimum          | "minimum"      | "exclusiveMinimum" | 1
  maximum          | "maximum"      | "exclusiveMaximum" | -1
}

// Reads the text of a JSON Schema. It fails at a keyword that this package can't check.
pub fn Schema.parse(source: Str) -> Schema fails SchemaError | json.Error {
  Schema.of(json.parse(source).tree())
}

// Like `parse`, for a schema that's already a tree.
pub fn Schema.of(source: Tree) -> Schema fails SchemaError { read_schema(source, :strict) }

// Like `parse`, but skips what it can't check. A suggested value may then break a skipped rule, and
// an object has no unknown keys if a skipped rule, at it or above it, might declare or require
// some.
pub fn Schema.parse_lossy(source: Str) -> Schema fails SchemaError | json.Error {
  Schema.of_lossy(json.parse(source).tree())
}

// Like `parse_lossy`, for a schema that's already a tree.
pub fn Schema.of_lossy(source: Tree) -> Schema fails SchemaError { read_schema(source, :lossy) }

// Reading gives each place in the JSON its forms, and merging makes one shape of those that apply
// to the same value. If anything was skipped, loosening then opens the objects that it leads to.
fn read_schema(source: Tree, mode: Mode) -> Schema fails SchemaError {
  var reader = Reader { source, mode, merger: Merger(mode) }
  root = reader.read_all()
  var skips = take reader.skips, merger = take reader.merger
  merger.merge_all(edit skips)

  schema = Schema { shapes: merger.shapes, sections: merger.sections, root }
  if mode == :strict { return schema }
  loosened(schema, SkippedRules(source, skips, reader.patterns))
}

// Walks the JSON. combining.stet has its methods for the keywords that stand for other schemas.
type Reader {
  source: read Tree,
  mode: Mode,
  merger: Merger,  // It keeps the shapes and sections that are read.
  skips: Skips = Skips(),
  patterns: PatternCache = PatternCache(),
  unread: Deque<(ShapeId, Location)> = Deque(),  // These shapes have no forms yet.
  finished: Map<Location, List<Form>> = Map(),   // A definition is read once, however it's reached.
}

// Returns the shape of the whole document.
fn Reader.read_all(edit self) -> ShapeId fails SchemaError {
  root = @shape_for(Location {})
  while @unread.pop_front() is some((id, location)) {
    forms = @forms_at(location) catch TooDeep(_) { fail :endless_references(location) }
    @merger.shapes[Int(id)].forms = forms
  }

  root
}

// Returns an id at once, and leaves the reading for later, so that a section can contain itself.
fn Reader.shape_for(edit self, take location: Location) -> ShapeId {
  id = @merger.add_shape()
  @unread.push_back((id, location))
  id
}

fn Reader.forms_at(edit self, at: Location) -> List<Form> fails SchemaError | TooDeep {
  max_depth max_indirection + 1  // The schema at the end takes a call too.

  if @finished.get(at) is some(forms) { return forms }
  forms = @read_forms(found_at(at, @source), at)
  @finished[at] = forms
  forms
}

fn Reader.read_forms(edit self, node: Tree, at: Location) -> List<Form>
    fails SchemaError | TooDeep {
  if node is :bool(accepts) {
    return if accepts { loosest_forms() } else { [] }
  }

  :object(fields) = node else fail :malformed(at)

  // A nested `$id` changes what the references inside it mean.
  if at != Location {} and references.has_own_id(node, "$id") {
    @mode.refuse_if_strict(at.member("$id"))
  }

  keywords = Keywords(fields.names)
  for keyword in keywords.skipped_alone { @mode.refuse_if_strict(at.member(keyword)) }

  forms = if keywords.lone_union() is some(keyword) {
    if keywords.has_pattern { @mode.refuse_if_strict(at.member("pattern")) }
    @read_union(node, at, keyword)
  } else {
    @read_parts(node, at, keywords)
  }

  positional: List<Text> = if has_positional_items(node) {
    ["items", "additionalItems"]
  } else {
    []
  }

  @with_skipped(forms, at, keywords.skipped_alone + positional)
}

// Returns the forms, marked with the keywords that were skipped in the schema at `at`.
fn Reader.with_skipped(
  edit self,
  take forms: List<Form>,
  at: Location,
  take keywords: List<Text>,
) -> List<Form> {
  if keywords.is_empty() { return forms }

  skip = @skips.add(at, keywords)
  for edit form in forms {
    if form.kind() is :array | :object { form.skips.push(skip) }
  }

  forms
}

fn Reader.read_plain_forms(edit self, node: Tree, at: Location, is_partial: Bool) -> List<Form>
    fails SchemaError {
  constants = read_constants(node, at)
  pattern = @read_pattern(node, at)
  var forms = List<Form>()
  for name in read_type_names(node, at) {
    kind = Kind.from_name(if name == "integer" { "number" } else { name })
      else fail :malformed(at.member("type"))

    rule: Rule = match kind {
      :null => :null
      :boolean => :boolean
      :number => :number(NumberRule { is_whole: name == "integer", bounds: read_bounds(node, at) })
      :string => :string(read_sizes(node, at, "minLength", "maxLength"), pattern)
      :array => :array(@read_items(node, at), read_sizes(node, at, "minItems", "maxItems"))
      :object => :object(@read_section(node, at, is_partial))
    }

    if constants is some(values) {
      allowed = values.filter(value => kind_of(value) == kind).map(canonical_text)
      if not allowed.is_empty() {
        forms.push_unique(Form { rule, constants: Frozen.of(Set.of(allowed)) })
      }
    } else {
      forms.push_unique(Form { rule })
    }
  }

  forms
}

// Returns the one pattern that a string has to match, if there is one.
fn Reader.read_pattern(edit self, node: Tree, at: Location) -> List<Frozen<Pattern>>
    fails SchemaError {
  value = node.get("pattern") else return []
  if value is :text(source) and @patterns.compiled(source) is some(pattern) { return [pattern] }
  @mode.refuse_if_strict(at.member("pattern"))
  []
}

fn Reader.read_section(edit self, node: Tree, at: Location, is_partial: Bool) -> SectionId
    fails SchemaError {
  var declaration = Declaration { required: read_texts(node, at, "required"), is_partial }
  if node.get("properties") is some(properties) {
    :object(fields) = properties else fail :malformed(at.member("properties"))
    declaration.has_properties = true
    for name in fields.names {
      declaration.properties[name] = @shape_for(at.member("properties").member(name))
    }
  }

  if @key_patterns(node) is some(found) {
    here = at.member("patternProperties")
    declaration.patterns = found.map(pattern => (pattern, @shape_for(here.member(pattern.source))))
    declaration.patterns_at = here
  }

  declaration.others = match node.get("additionalProperties") {
    none => none
    some(:bool(is_open)) => if is_open { anything } else { nothing }
    some(_) => @shape_for(at.member("additionalProperties"))
  }

  @merger.declare(declaration)
}

// Returns the names in `patternProperties`, or none if it's absent or any of them isn't supported.
fn Reader.key_patterns(edit self, node: Tree) -> List<Frozen<Pattern>>? {
  :object(fields) = (try node.get("patternProperties")) else return none
  found = fields.names.filter_map(source => @patterns.compiled(source))
  if found.size == fields.names.size { found } else { none }
}

fn Reader.read_items(edit self, node: Tree, at: Location) -> ShapeId fails SchemaError {
  items = node.get("items") else return anything
  if items is :list(_) { @mode.refuse_if_strict(at.member("items")) }

  if has_positional_items(node) { skipped_value } else { @shape_for(at.member("items")) }
}

// Beside `prefixItems`, `items` only describes the later items.
fn has_positional_items(node: Tree) -> Bool {
  node.get("items") is some(:list(_)) or node.get("prefixItems") is not none
}

fn read_type_names(node: Tree, at: Location) -> List<Text> fails SchemaError {
  match node.get("type") {
    none => Kind.all.map(kind => kind.name)
    some(:text(name)) => [name]
    some(_) => {
      names = read_texts(node, at, "type")
      if Set.of(names).size < names.size { fail :malformed(at.member("type")) }
      names
    }
  }
}

// Returns none if neither `enum` nor `const` limits the value.
fn read_constants(node: Tree, at: Location) -> List<Tree>? fails SchemaError {
  constant = node.get("const")
  choices = node.get("enum") else return [try constant]
  :list(values) = choices else fail :malformed(at.member("enum"))
  only = constant else return values
  values.filter(value => canonical_text(value) == canonical_text(only))
}

fn read_bounds(node: Tree, at: Location) -> List<Bound> fails SchemaError {
  var bounds = List<Bound>()
  for bound in BoundKeyword.all {
    limit = read_number(node, at, bound.inclusive)

    // In draft 4, the exclusive keyword is a flag on the other one, and not a limit of its own.
    flag = if limit is none { none } else { node.get(bound.exclusive)?.as_bool() }
    if limit is some(number) {
      bounds.push(Bound { limit: number, side: bound.side, is_inclusive: flag != true })
    }

    if flag is none and read_number(node, at, bound.exclusive) is some(number) {
      bounds.push(Bound { limit: number, side: bound.side, is_inclusive: false })
    }
  }

  bounds
}

fn read_number(node: Tree, at: Location, keyword: Str) -> Number? fails SchemaError {
  :number(number) = (try node.get(keyword)) else fail :malformed(at.member(keyword))
  number
}

fn read_sizes(node: Tree, at: Location, least: Str, most: Str) -> SizeRange fails SchemaError {
  SizeRange { least: read_size(node, at, least) else 0, most: read_size(node, at, most) }
}

fn read_size(node: Tree, at: Location, keyword: Str) -> Int? fails SchemaError {
  number = try read_number(node, at, keyword)

  // A float only rounds a limit that no string or list comes near.
  size = number.float() else F64.infinity()
  is_negative = size != 0.0 and number.source.starts_with("-")
  if is_negative or not is_whole(number) { fail :malformed(at.member(keyword)) }
  size.to_int_clamped()
}

fn read_texts(node: Tree, at: Location, keyword: Str) -> List<Text> fails SchemaError {
  value = node.get(keyword) else return []
  :list(items) = value else fail :malformed(at.member(keyword))
  var texts = List<Text>()
  for item in items {
    texts.push(item.as_text() else fail :malformed(at.member(keyword)))
  }

  texts
}
