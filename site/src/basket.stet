// The spare basket: why each block is there, and how it might still get into a quilt.
import ./advice { Advice }
import ./caption { Caption }
import ./colors
import ./hand_back { HandBack }
import ./patchwork { Patch, patch_side }
import ./pile_editor { PileEditor }
import ./rules/day { Entry }
import ./rules/pile_draft { PileDraft }
import ./rules/spares
import ./rules/wording
import ./store

pub view Basket() {
  // A block that's moved keeps its row until the screen is left. Its trim can then be read, and a
  // double click can't land on the next block's button.
  var moved = Set<Int>()

  fn move(entry: Entry) {
    @moved.add(entry.number)
    store.move_spare(entry)
  }

  <section class="sheet">
    <h2>"The spare basket"</h2>
    <NewPileIdea/>
    <ul class="list" tabindex="-1">
      for entry in store.day.entries key entry.number {
        if entry.placement is none or @moved.has(entry.number) {
          <Spare entry={entry} on.move={move(entry)}/>
        }
      }
    </ul>
    if spares.blocks(store.day).is_empty() {
      <p>"The basket is empty. A block that fits no pile will be listed here, with the reason."</p>
    }
  </section>
}

view Spare(entry: Entry, on.move) {
  <li class="dye-{colors.of_block(entry)}">
    <svg viewBox="0 0 {patch_side} {patch_side}" aria-hidden="true">
      <Patch block={entry.block}/>
    </svg>
    <div class="spare">
      <p><Caption entry={entry}/></p>
      <p class="why">
        if entry.placement is not none { "✓ Moved to {wording.destination(store.day, entry)}. " }
        <Advice entry={entry}/>
      </p>
    </div>
    <div class="buttons">
      if entry.placement is none and store.day.find_place(entry.block) is not none {
        <button aria-label="Move No. {entry.number}" on.click={on.move()}>"Move"</button>
      }
      <HandBack entry={entry}/>
    </div>
  </li>
}

view NewPileIdea() {
  var started: PileDraft? = none

  if spares.best_new_pile(store.day) is some(idea) {
    <div class="idea">
      <p>
        "{idea.count} of these would suit a new pile of {wording.block_size(idea.block_size)} blocks."
      </p>
      <button class="primary" on.click={@started = PileDraft.fresh(store.day, idea.block_size)}>
        "Start that pile"
      </button>
    </div>
  }
  if @started is some(initial) {
    <PileEditor id={none} initial={initial} on.close={@started = none}/>
  }
}
