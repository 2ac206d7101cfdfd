// How names are compared, whether they're kinds' or members', and which ones a member may choose.
import unicode

// Leaves out what a reader wouldn't notice: capitals, spacing, width and invisible marks.
pub fn as_read(name: Str) -> Text {
  var visible = ""
  for char in unicode.nfkc(name).chars {
    if not unicode.is_default_ignorable(char) { visible.push_char(char) }
  }

  unicode.name_key(unicode.words(visible).join(" "))
}

// Whether it has a letter, and only visible letters with their marks, digits, punctuation and
// ordinary spaces.
pub fn is_fit_for_member(name: Str) -> Bool {
  var has_letter = false, is_on_letter = false
  for char in name.chars {
    if is_invisible(char) { return false }
    is_on_letter =
      unicode.is_letter(char) or (is_on_letter and unicode.mark_category(char) is not none)
    if is_on_letter {
      has_letter = true
    } else if not (char == ' ' or unicode.is_digit(char) or is_punctuation(char)) {
      return false
    }
  }

  has_letter
}

// Unicode's list leaves out two blank hieroglyphs and a Khitan filler.
fn is_invisible(char: Char) -> Bool {
  unicode.is_default_ignorable(char) or char is '\u{13441}' | '\u{13442}' | '\u{16fe4}'
}

fn is_punctuation(char: Char) -> Bool { unicode.category(char).label.starts_with("P") }
