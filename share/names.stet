// When two people's names, or two posts', count as the same.
import unicode

// Two names have one key if they differ only in case, in how an accent was typed, in the number or
// kind of their spaces, or in characters that don't show.
pub fn name_key(name: Str) -> Text {
  shown = name.chars.list().map(as_shown).join("")
  unicode.name_key(unicode.words(shown).join(" "))
}

// Unicode calls a blank Braille cell a symbol, but it's drawn as a space.
fn as_shown(char: Char) -> Text {
  if char.is_space() or char == '\u{2800}' { return " " }
  if is_unseen(char) { "" } else { "{char}" }
}

// The last three mark an annotation, and a browser draws nothing for them.
fn is_unseen(char: Char) -> Bool {
  unicode.is_default_ignorable(char)
    or unicode.category(char) is :control
    or char is '\u{fff9}'..='\u{fffb}'
}

expect name_key("Ann\u{200b}Lee") == name_key("AnnLee")
expect name_key("Ann Lee") != name_key("\u{410}nn Lee")
expect name_key("IŞIK") != name_key("Işık")
