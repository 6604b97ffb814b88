// Names as the command reads them, from a cell or from an option.
import unicode

// A text without the spaces around it. Nobody can see those, so they mustn't tell two names apart.
pub type Label { trimmed: Text } where trimmed == unicode.trim(trimmed)

pub Label is Shown {
  fn text(self) -> Text { @trimmed }
}

pub Label is FromText {
  fn read(text: Str) -> Label? { Label { trimmed: unicode.trim(text) } }
}

pub type Name = Label where not it.trimmed.is_blank(), "can't be blank"

// Orders list their shows and countries between semicolons, so no order could name one that had a
// semicolon of its own.
pub type Listable = Name where not it.trimmed.has(';'), "can't contain a semicolon"

// A cell that's only a stray semicolon would otherwise have no names, and so target everyone.
pub type NameList = Label where not it.names().is_empty(), "must have a name or be empty"

// The names between its semicolons.
pub fn Label.names(self) -> List<Text> {
  @trimmed.split(';').filter(name => not name.is_blank()).map(name => copy unicode.trim(name))
}
