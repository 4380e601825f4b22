// Writes the large JSON that the scripts need.

// Returns the parts with commas between them.
pub fn repeated(times: Size, part: fn(Int) -> Text) -> Text {
  List.filled_by(times, part).join(",")
}

pub fn object(members: Str) -> Text { "\{{members}}" }
