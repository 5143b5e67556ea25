// How a person's or an outing's name is put among other words. A name is any text, so it may be
// written from right to left, or have invisible marks that would turn a whole sentence around.

// Use this wherever a name is shown. It gives plain text, and not a <bdi>, since names also go in
// titles, options, questions and refusals.
pub fn shown(name: Str) -> Text {
  var text = ""
  for char in name.chars {
    if is_direction_mark(char) { continue }
    text.push_char(if is_break(char) { ' ' } else { char })
  }

  // A browser orders what's between these two by itself. The name has nothing left that ends that.
  if text.chars.any(may_run_leftward) { "\u{2068}{text}\u{2069}" } else { text }
}

// Unicode calls these Bidi_Control.
fn is_direction_mark(char: Char) -> Bool {
  char is '\u{61c}' | '\u{200e}' | '\u{200f}' | '\u{202a}'..='\u{202e}' | '\u{2066}'..='\u{2069}'
}

// The control characters, and the separators of lines and paragraphs.
fn is_break(char: Char) -> Bool {
  char is '\u{0}'..='\u{1f}' | '\u{7f}'..='\u{9f}' | '\u{2028}' | '\u{2029}'
}

// The blocks that Unicode keeps for scripts that are written from right to left.
fn may_run_leftward(char: Char) -> Bool {
  char is '\u{590}'..='\u{8ff}' | '\u{fb1d}'..='\u{fdff}' | '\u{fe70}'..='\u{feff}'
    or char is '\u{10800}'..='\u{10fff}' | '\u{1e800}'..='\u{1efff}'
}
