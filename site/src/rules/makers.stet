// The people who have handed in blocks.
import unicode
import ./day { Entry }
import ./names { single_spaced }

fn key_of(name: Str) -> Text { unicode.name_key(single_spaced(name)) }

// Each maker once, as first spelled, in the order that they came.
pub fn all(entries: [Entry]) -> List<Text> {
  var spellings = Map<Text, Text>()
  for entry in entries {
    _ = spellings.get_or_insert(key_of(entry.block.maker), entry.block.maker)
  }

  spellings.values()
}

// The earlier makers whose names go on from what has been typed.
pub fn completing(entries: [Entry], typed: Str) -> List<Text> {
  start = key_of(typed)
  if start.is_empty() { return [] }
  all(entries).filter(name => name != typed and key_of(name).starts_with(start))
}
