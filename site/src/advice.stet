// How to trim a block that's in a pile, or why it's in the spare basket.
import ./rules/day { Entry }
import ./rules/wording
import ./store

pub view Advice(entry: Entry) {
  if entry.placement is some(placement) {
    for at, phrase in wording.finish(placement.finish) key at {
      if at > 0 { " " }
      <span class="phrase">{phrase}</span>
    }
  } else {
    "{wording.advice(store.day, entry)}"
  }
}
