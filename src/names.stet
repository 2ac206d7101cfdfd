// How names are compared, whether they're kinds' or members'.
import unicode

// Leaves out what a reader wouldn't notice: capitals, spacing, width and invisible marks.
pub fn as_read(name: Str) -> Text {
  var visible = ""
  for char in unicode.nfkc(name).chars {
    if not unicode.is_default_ignorable(char) { visible.push_char(char) }
  }

  unicode.name_key(unicode.words(visible).join(" "))
}
