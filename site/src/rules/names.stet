// The names that people type, for makers and for piles.
import unicode

// A browser draws a run of spaces as one, so extra spaces mustn't make a name count as new.
pub fn single_spaced(name: Str) -> Text { unicode.words(name).list().join(" ") }
