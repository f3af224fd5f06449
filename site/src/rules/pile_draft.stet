// A pile as it's typed in the set-up form.
import unicode
import ./day { Day }
import ./fit { Dimensions }
import ./inches
import ./names { single_spaced }
import ./pile { Dye, Pile, Span }

pub data PileDraft { name: Text, dye: Dye, width: Text, height: Text, across: Span?, down: Span? }

pub data Mistake { message: Text }

pub fn PileDraft.of(pile: Pile) -> PileDraft {
  (width, height) = (inches.show(pile.block_size.width), inches.show(pile.block_size.height))
  PileDraft { name: pile.name, dye: pile.dye, width, height, across: pile.across, down: pile.down }
}

// A new pile takes the color that's least used, and is named after it.
pub fn PileDraft.fresh(day: Day, block_size: Dimensions) -> PileDraft {
  dye = Dye.all.min_by(choice => day.piles.count((_, pile) => pile.dye == choice))
    else panic("there are dyes")
  var name: Text = dye.label, number = 1
  while is_taken(name, day.piles.values()) {
    number += 1
    name = "{dye.label} {number}"
  }

  PileDraft.of(Pile { name, dye, block_size, across: 4, down: 5 })
}

// The name is all that the volunteer is told, so it has to differ from those of the `others`.
pub fn PileDraft.to_pile(self, others: [Pile]) -> Pile {
  claim if succeeds {
    inches.read(@width) == result.block_size.width
      and inches.read(@height) == result.block_size.height
      and @across == result.across
      and @down == result.down
  }

  claim if succeeds {
    not result.name.is_empty()
      and unicode.name_key(result.name) != "spare basket"
      and every other in others {
        unicode.name_key(other.name) != unicode.name_key(result.name)
      }
  }

  // A form that's filled in properly is accepted, under its own name and color.
  spec typed = single_spaced(@name)
  spec is_free = unicode.name_key(typed) != "spare basket"
    and every other in others { unicode.name_key(other.name) != unicode.name_key(typed) }
  spec has_size = inches.read(@width) is not none and inches.read(@height) is not none
  spec has_layout = @across is not none and @down is not none
  claim succeeds == (not typed.is_empty() and is_free and has_size and has_layout)
  claim if succeeds { result.name == typed and result.dye == @dye }

  name = single_spaced(@name)
  if name.is_empty() { fail Mistake { message: "Give the pile a name." } }
  if is_taken(name, others) {
    fail Mistake { message: "The name {name} is already in use." }
  }

  (some(width), some(height)) = (inches.read(@width), inches.read(@height)) else fail Mistake {
    message: "Type each side as inches, a space, then eighths. So 12 4 is 12½”.",
  }

  (some(across), some(down)) = (@across, @down)
    else fail Mistake { message: "A quilt has from 1 to 20 blocks each way." }
  Pile { name, dye: @dye, block_size: Dimensions { width, height }, across, down }
}

fn is_taken(name: Str, piles: [Pile]) -> Bool {
  wanted = unicode.name_key(name)
  wanted == "spare basket" or piles.any(pile => unicode.name_key(pile.name) == wanted)
}
