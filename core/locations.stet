// Says where a value is in a document, and looks at what's there.

import json { Tree }
import unicode

pub type Step = key(Text) | index(Size)

// The steps that lead from the top of a document to one of its values.
pub data Location { steps: List<Step> = [] }

const plain_key_bytes = ascii_set_where(c => c is 'a'..='z' | 'A'..='Z' | '0'..='9' | '_' | '-')

// Reads as `servers[0].port`. Any key that could be misread that way is written as a JSON string.
pub Location is Shown {
  fn text(self) -> Text {
    if @steps.is_empty() { return "the top level" }

    var out = ""
    for position, step in @steps {
      match step {
        :index(index) => out.add("[{index}]")
        :key(name) => {
          if position > 0 { out.push('.') }
          is_plain = not name.is_empty() and name.bytes.all(byte => plain_key_bytes.has(byte))
          out.add(if is_plain { name } else { quoted(name) })
        }
      }
    }

    out
  }
}

// Returns the key as a JSON string that's safe to print. One that isn't in composed form has an
// escape for everything beyond ASCII, since it would look just like its composed twin.
fn quoted(name: Str) -> Text {
  is_composed = unicode.nfc(name) == name
  var out = ""
  for c in json.quote(name).chars {
    if is_invisible(c) or not is_composed and Int(c) > 127 {
      for unit in "{c}".to_utf16() { out.add("\\u{Int(unit).hex(4)}") }
    } else {
      out.push_char(c)
    }
  }

  out
}

fn is_invisible(c: Char) -> Bool {
  c != ' '
    and unicode.category(c) is :control | :format | :space_separator | :line_separator
      | :paragraph_separator
}

// Returns the location as a JSON Pointer (RFC 6901), such as `/servers/0/port`.
pub fn Location.pointer(self) -> Text {
  var out = ""
  for step in @steps {
    match step {
      :index(index) => out.add("/{index}")
      :key(name) => out.add("/{name.replace("~", "~0").replace("/", "~1")}")
    }
  }

  out
}

// Returns the location of the member `name` of the object that's here.
pub fn Location.member(self, name: Str) -> Location { Location { steps: @steps + [:key(name)] } }

// Returns the location of the object or list that holds this value. The top level is its own.
pub fn Location.parent(self) -> Location { @prefix(max(@steps.size - 1, 0)) }

// Returns the location that the first `count` steps lead to.
pub fn Location.prefix(self, count: Size) -> Location {
  Location { steps: @steps.first_items(count) }
}

// Returns the value that's here, if there is one. A null is a value.
pub fn Location.value_in(self, document: Tree) -> read Tree? {
  from document

  var value: read Tree = document
  for step in @steps { value = try child(value, step) }
  value
}

internal fn child(tree: Tree, step: Step) -> read Tree? {
  from tree

  match step {
    :key(name) => tree.get(name)
    :index(index) => if tree is :list(items) { items.get(index) } else { none }
  }
}
