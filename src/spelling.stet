// Says when two ways of writing a name mean the same household or owner.
import unicode

// It's the same for names that differ only in case, in the white space around them, in what white
// space is between their words, in their kind of I or of apostrophe, or in invisible characters.
pub fn name_key(name: Str) -> Text {
  var visible = ""
  for c in name.chars {
    if c is not '\u{200b}' | '\u{2060}' | '\u{feff}' | '\u{ad}' { visible.push_char(c) }
  }

  // With its accents taken apart, a small İ is an i and then a dot, perhaps after another accent.
  folded = unicode.nfd(unicode.name_key(unicode.words(visible).join(" ")))
  var key = "", is_on_i = false
  for c in folded.chars {
    if unicode.category(c) != :nonspacing_mark { is_on_i = c is 'i' | 'ı' }
    match c {
      '\u{307}' if is_on_i => {}
      'ı' => key.push('i')
      '‘' | '’' => key.push('\'')
      else => key.push_char(c)
    }
  }

  unicode.nfc(key)
}
