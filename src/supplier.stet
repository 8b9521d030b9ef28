import ./grade { Grade }

// The name of someone who sells scrap to the yard. It follows the rules for a grade's.
pub type Supplier = distinct Text

pub Supplier is Shown, FromText {
  misfit = "must be a name that starts with a letter or a digit, and has no ="

  fn text(self) -> Text { Text(self) }

  fn read(text: Str) -> Supplier? { Supplier(Text(try Grade.read(text))) }
}

pub fn Supplier.appearance(self) -> Text { Grade(Text(self)).appearance() }
