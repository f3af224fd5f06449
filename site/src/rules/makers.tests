import ./fit { Block }
import ./samples { plain }

fn made_by(maker: Str) -> Entry {
  Entry { number: 1, block: Block { ..plain(96, 96), maker }, placement: none }
}

test "names that differ only in capitals and spacing are one maker, in a list or a suggestion" {
  gap = each(" ", "  ", "\u{a0}", " \t")
  first = each("Mary", "MARY", " mary")
  entries = [made_by("Mary Lee"), made_by("{first}{gap}Lee"), made_by("MaryLee")]
  expect all(entries) == ["Mary Lee", "MaryLee"]
  expect completing(entries, "{first}{gap}L") == ["Mary Lee"]
}
