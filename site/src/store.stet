// The day, which is saved in the browser after each change. Other files change it only through
// the functions here.
import storage
import ./rules/day { Day }
import ./rules/fit { Block }
import ./rules/pile

// The :unsent area outlasts a browser that's killed, as it may be when a battery runs out.
live saved = storage.slot("day", starting_day(), area: :unsent)

pub live day = @saved.value

// The block that Enter repeats.
pub live last_block = @day.entries.last()?.block

fn starting_day() -> Day {
  var fresh = Day()
  for starting_pile in pile.starting_piles { fresh.add_pile(starting_pile) }
  fresh
}

pub fn hand_in(block: Block) { @saved.change(it => it.hand_in(block)) }
