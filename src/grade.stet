import unicode

// The name of a kind of scrap, and of the one pile that holds it.
pub type Grade = distinct Text

pub Grade is Shown, FromText {
  misfit = "must be a name that starts with a letter or a digit, and has no ="

  fn text(self) -> Text { Text(self) }

  // Ignores case and spacing, so that "Mixed  Cable" and "mixed cable" are one pile.
  fn read(text: Str) -> Grade? {
    name = unicode.name_key(text).words().list().join(" ")
    first = try name.chars.first()
    if not (unicode.is_letter(first) or first.is_digit()) { return none }
    if name.chars.any(c => c == '=' or c.is_unsafe_to_print()) { return none }
    Grade(name)
  }
}

// The name as a reader sees it, with plain spaces and no invisible characters.
pub fn Grade.appearance(self) -> Text {
  visible = unicode.split_where(Text(self), unicode.is_default_ignorable).join("")
  unicode.words(visible).join(" ")
}

test "a name is the same however it's typed" {
  expect Grade.read(each("mixed cable", " Mixed  CABLE ")) == Grade("mixed cable")
  expect Grade.read("LATO\u{301}N #2") == Grade("latón #2")
  expect Grade.read("304") == Grade("304")
}

test "a name can't be mistaken for something else" {
  expect Grade.read(each("", " ", "copper=5", "@2", "-x", "a\u{1b}[2J")) is none
}
