// Says when two ways of writing a name mean the same household or owner.
import unicode

// It's the same for names that differ only in case, in the white space around them, or in what
// white space is between their words.
pub fn name_key(name: Str) -> Text { unicode.name_key(unicode.words(name).join(" ")) }
