// Putting a name among other words, without letting it change their order.

// Drops the controls that set a direction, since a name could leave one open or close ours. A name
// that's written from right to left is then isolated, or it would draw in the figure that follows.
pub fn contained(name: Str) -> Text {
  var shown = "", is_right_to_left = false
  for char in name.chars {
    if is_control(char) { continue }
    shown.push_char(if ends_paragraph(char) { ' ' } else { char })
    is_right_to_left = is_right_to_left or may_run_leftward(char)
  }

  if is_right_to_left { "\u{2068}{shown}\u{2069}" } else { shown }
}

fn is_control(char: Char) -> Bool { char is '\u{202a}'..='\u{202e}' | '\u{2066}'..='\u{2069}' }

// Each of these would also end the isolate.
fn ends_paragraph(char: Char) -> Bool {
  char is '\n' | '\r' | '\u{1c}'..='\u{1e}' | '\u{85}' | '\u{2029}'
}

// The right-to-left mark, and the blocks that Unicode keeps for such alphabets.
fn may_run_leftward(char: Char) -> Bool {
  char is '\u{200f}' | '\u{590}'..='\u{8ff}' | '\u{fb1d}'..='\u{fdff}' | '\u{fe70}'..='\u{fefc}'
    | '\u{10800}'..='\u{10fff}' | '\u{1e800}'..='\u{1efff}'
}

test contained {
  "Tan Mei Ling"        => "Tan Mei Ling"
  "陈美玲"              => "陈美玲"
  "\u{202e}ob\u{202c}"  => "ob"
  "ورد 2"               => "\u{2068}ورد 2\u{2069}"
  "\u{2069}שרה\u{2029}" => "\u{2068}שרה \u{2069}"
}
