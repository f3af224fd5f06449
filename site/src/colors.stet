// The names that go in a `dye-…` class, which style.css turns into colors.
import ./rules/day { Entry }
import ./store

// The spare basket's color, and that of an answer that isn't about a pile.
pub const wicker = "wicker"

pub fn of_block(entry: Entry) -> Text { store.day.pile_of(entry)?.dye.name else wicker }
