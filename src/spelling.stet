// Matches what a person typed, such as a name, a claim, an event or a status.
import unicode

// Two spellings have the same key if they differ only in case, in the spaces that part their words,
// or in having ’ for '.
pub fn spelling_key(typed: Str) -> Text {
  unicode.words(unicode.name_key(typed)).join(" ").replace("’", "'")
}
