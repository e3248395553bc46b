// The names that the plant gives its ovens, runs and lots. They're compared exactly.
import error
import json
import unicode

// Every saved name has to meet this, so it can't be made stricter. `check_new` asks more of a
// name that's used for the first time.
pub type Name = Text
  where 1 <= it.size <= 100, "must have 1 to 100 bytes",
    it.trim() == it, "can't begin or end with a space",
    not it.chars.any(c => c.is_unsafe_to_print()), "can't have control characters",
    it != "." and it != "..", "can't be . or .."

// Reads a name from the path of a request that may bring it into use. As a handler's `Name`, a bad
// one would get 404, as if it had to be created first.
pub fn from_path(field: Str, text: Str) -> Name {
  claim if succeeds { result == text }

  if Name.of(text) is some(name) { return name }

  // Only a format says which of Name's conditions was broken.
  _ = json.decode<Name>(json.quote(text)) catch e {
    fail error.with_field(error.bad_request(e.reason_as_sentence()), field)
  }

  panic("JSON took a text that isn't a Name")
}

// Anything unseen at either end would split one lot into two that look alike.
pub fn has_visible_ends(name: Str) -> Bool {
  unicode.trim_where(name, c => c.is_space() or unicode.is_default_ignorable(c)) == name
}

const separators = ascii_set("/\\;")

// The server refuses a path that a proxy might read as another, even if the name is escaped. It
// also refuses U+FFFD, which stands for bytes that weren't text.
pub fn fits_in_path(name: Str) -> Bool {
  has_dot_part = name.split_in(separators).any(part => part == "." or part == "..")
  reads_as_route =
    name.contains("/") and name.split('/').filter(part => part != "").last() == "slots"
  not has_dot_part and not reads_as_route and not name.contains("\u{fffd}")
}

pub spec fn may_be_new(name: Str) -> Bool { has_visible_ends(name) and fits_in_path(name) }

// Refuses a name that can't be brought into use. `field` says where it is in the request.
pub fn check_new(field: Str, name: Str) {
  claim succeeds == may_be_new(name)

  if not has_visible_ends(name) {
    refusal = error.bad_request("can't begin or end with a space or an invisible character")
    fail error.with_field(refusal, field)
  }

  if not fits_in_path(name) {
    refusal = error.bad_request("can't have . or .. as a part, have U+FFFD, or end in /slots")
    fail error.with_field(refusal, field)
  }
}

test "a name is short, printable and has no space at either end" {
  expect Name.of(each("A", "L-2027/01 b", "Öfen", "x".repeat(100))) is not none
  expect Name.of(each("", " A", "A ", "A\nB", ".", "..", "x".repeat(101))) is none
}
