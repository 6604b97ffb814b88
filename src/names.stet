// Names as the command reads them, from a cell or from an option.
import unicode

// A text without the spaces around it. Nobody can see those, so they mustn't tell two names apart.
pub type Label { trimmed: Text } where trimmed == trim_spaces(trimmed)

pub Label is Shown {
  fn text(self) -> Text { @trimmed }
}

pub Label is FromText {
  misfit = "can't contain a control character"

  fn read(text: Str) -> Label? {
    trimmed = trim_spaces(text)
    if is_plain(trimmed) { Label { trimmed } } else { none }
  }
}

fn trim_spaces(text: Str) -> Str {
  unicode.trim_where(text, char => char.is_space() or is_zero_width(char))
}

// Text that's pasted from a web page may have zero-width spaces, which `is_space` leaves out.
fn is_zero_width(char: Char) -> Bool { char is '\u{200b}' | '\u{2060}' | '\u{feff}' }

pub fn are_alike(one: Str, other: Str) -> Bool { one != other and likeness(one) == likeness(other) }

// What's left of a name without its case, how its accents are encoded, the kind and number of
// spaces in each gap, and its zero-width spaces.
pub fn likeness(name: Str) -> Text {
  // These go first, since one could split a gap in two, or part a letter from its accent.
  visible = unicode.split_where(name, is_zero_width).join("")
  unicode.name_key(unicode.words(visible).join(" "))
}

// A spreadsheet's cell may have tabs and line breaks. Any other control character could make a
// terminal hide or overwrite part of a report.
fn is_plain(text: Str) -> Bool {
  text.lines().all(line => not line.replace("\t", "").has_controls())
}

pub type Name = Label where not it.trimmed.is_blank(), "can't be blank"

// Orders list their shows and countries between semicolons, so no order could name one that had a
// semicolon of its own.
pub type Listable = Name where not it.trimmed.has(';'), "can't contain a semicolon"

// Names between semicolons. A cell that's only a stray semicolon is refused, since with no names it
// would target everyone.
pub type NameList = Names where not it.names.is_empty(), "must have a name or be empty"
pub type Names { pub readonly names: List<Text> }

pub Names is Shown {
  fn text(self) -> Text { @names.join(";") }
}

pub Names is FromText {
  misfit = Label.misfit

  fn read(text: Str) -> Names? {
    var names = List<Text>()
    for item in text.split(';') {
      label = try Label.read(item)
      if not label.trimmed.is_blank() { names.push(label.trimmed) }
    }

    Names { names }
  }
}
