// Writes a scenario's JSON, for the tests that run the real main. It holds only the fields that a
// test gives, so the program's own defaults are used for the rest. `settings`, `routes` and `more`
// are members of a JSON object, as a user would write them.

pub fn term(settings: Str, courses: [Text], families: [Text]) -> Text {
  object([settings, list("courses", courses), list("families", families)])
}

pub fn course(name: Str, units: [Text]) -> Text {
  object([text("name", name), list("units", units)])
}

pub fn unit(name: Str, starts: Int, lessons: [Text]) -> Text {
  object([text("name", name), "\"starts\": {starts}", list("lessons", lessons)])
}

// A size with no unit is written as a number.
pub fn lesson(name: Str, size: Str, more: Str = "") -> Text {
  size_member = if size.to_int() is none { text("size", size) } else { "\"size\": {size}" }
  object([text("name", name), size_member, more])
}

pub fn family(name: Str, takes: [Str], routes: Str = "") -> Text {
  object([text("name", name), list("courses", takes.map(each => "\"{each}\"")), routes])
}

fn text(name: Str, value: Str) -> Text { "\"{name}\": \"{value}\"" }

fn list(name: Str, items: [Text]) -> Text { "\"{name}\": [{items.join(", ")}]" }

fn object(members: [Str]) -> Text {
  "\{{members.filter(member => not member.is_empty()).join(", ")}}"
}
