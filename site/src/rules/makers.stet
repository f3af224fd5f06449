// The people who have handed in blocks.
import unicode
import ./day { Entry }

// Each maker once, as first spelled, in the order that they came.
pub fn all(entries: [Entry]) -> List<Text> {
  var names = Map<Text, Text>()
  for entry in entries {
    _ = names.get_or_insert(unicode.name_key(entry.block.maker), entry.block.maker)
  }

  names.values()
}

// The earlier makers whose names go on from what has been typed.
pub fn completing(entries: [Entry], typed: Str) -> List<Text> {
  start = unicode.name_key(typed)
  if start.is_empty() { return [] }
  all(entries).filter(name => name != typed and unicode.name_key(name).starts_with(start))
}
