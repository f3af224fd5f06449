// The screen for the piles, the limits, the next day, and starting from nothing.
import widgets/dialog
import ./pile_editor { PileEditor }
import ./rules/fit { Allowance, Dimensions }
import ./rules/pile { Pile }
import ./rules/pile_draft { PileDraft }
import ./rules/wording
import ./store

const usual_size = Dimensions { width: 100, height: 100 }

pub view Setup() {
  <div class="setup">
    <PilesSheet/>
    <div class="stack">
      <LimitsSheet/>
      <NextDaySheet/>
      <ClearSheet/>
    </div>
  </div>
}

view PilesSheet() {
  var editing: (Int?, PileDraft)? = none

  <section class="sheet">
    <header>
      <h2>"Piles"</h2>
      <button class="primary" on.click={@editing = (none, PileDraft.fresh(store.day, usual_size))}>
        "Add a pile"
      </button>
    </header>
    if store.day.piles.size == 0 {
      <p>"Until there’s a pile, every block goes to the spare basket."</p>
    }
    <ul class="list" tabindex="-1">
      for id, pile in store.day.piles key id {
        <PileRow id={id} pile={pile} on.open={@editing = (id, PileDraft.of(pile))}/>
      }
    </ul>
  </section>
  if @editing is some((id, initial)) {
    <PileEditor id={id} initial={initial} on.close={@editing = none}/>
  }
}

view PileRow(id: Int, pile: Pile, on.open) {
  <li class="dye-{pile.dye.name}">
    <span class="swatch"></span>
    <div class="summary"><b>{pile.name}</b> <small>{wording.layout(pile)}</small></div>
    if store.day.count_in(id) == 0 {
      <button class="ghost" aria-label="Remove {pile.name}" on.click={ask_to_remove(id, pile.name)}>
        "Remove"
      </button>
    }
    <button aria-label="Change {pile.name}" on.click={on.open()}>"Change"</button>
  </li>
}

// Without the question, a double click would also remove the pile that slid up under the pointer.
action ask_to_remove(id: Int, name: Text) {
  skip if running

  if await dialog.confirm("Remove the empty pile {name}?", accept: "Remove it") {
    store.remove_empty_pile(id)
  }
}

view LimitsSheet() {
  <section class="sheet">
    <h2>"How close is close enough?"</h2>
    <AllowanceField
      label="Sew it as it is when it’s over by up to"
      choices={[0, 1, 2, 3, 4]}
      chosen={store.day.limits.tolerance}
      on.choose={store.set_tolerance(value)}
    />
    <AllowanceField
      label="Trim a width or a height by up to"
      choices={[0, 2, 4, 6, 8, 12, 16, 24]}
      chosen={store.day.limits.most_trim}
      on.choose={store.set_most_trim(value)}
    />
    <p>
      "A block that’s under a pile’s size never joins it. Blocks that are already sorted stay as they are."
    </p>
  </section>
}

view AllowanceField(label: Str, choices: [Allowance], chosen: Allowance, on.choose: Allowance) {
  <fieldset>
    <legend>{label}</legend>
    <div class="choices">
      for choice in choices {
        <button type="button" aria-pressed={choice == chosen} on.click={on.choose(choice)}>
          {wording.length(choice)}
        </button>
      }
    </div>
  </fieldset>
}

view NextDaySheet() {
  var has_started = false

  action ask() {
    skip if running

    // It asks again if another tab has made a bag that the question didn't name.
    loop {
      bags = copy store.day.bags
      if not await dialog.confirm(
        "Start the next day?",
        detail: "{wording.going_home(bags)} Every block in a pile or the spare basket stays.",
        accept: "Start it",
        is_destructive: bags.size > 0,
      ) {
        return
      }

      if store.start_next_day(bags) { break }
    }

    @has_started = true
  }

  <section class="sheet">
    <header>
      <h2>"The next sewing day"</h2>
      <button class="primary" on.click={ask()}>"Start the next day…"</button>
    </header>
    <p>
      <b>"Keeps the piles and the spares,"</b>
      " with their numbers and trims, so nothing is measured twice. Only the bags are forgotten, since they’ve gone home."
    </p>
    if @has_started and store.day.sewing_day > 1 {
      <p class="alert success" role="status">
        "The next day has begun. The next block will be No. {store.day.next_number}."
      </p>
    }
  </section>
}

view ClearSheet() {
  live is_unused = store.day.next_number == 1 and store.day.handed_back.is_empty()

  <section class="sheet">
    <header>
      <h2>"Starting from nothing"</h2>
      <button class="danger" disabled={@is_unused} on.click={ask_to_clear()}>
        "Clear all blocks…"
      </button>
    </header>
    <p>
      <b>"Forgets every block,"</b>
      " in the piles, the spare basket and the bags. Blocks and bags are numbered from 1 again. The rest of this set-up stays."
    </p>
  </section>
}

action ask_to_clear() {
  skip if running

  count = store.day.entries.size
  title: Text = if count == 0 {
    "Clear the numbering?"
  } else {
    "Clear {count.with_noun("block", "blocks")}?"
  }

  detail = "No block or bag is kept, and the numbers start again at 1. This can’t be undone, so print or download what you need first. To carry on another day, cancel and choose Start the next day."
  if await dialog.confirm(title, detail: detail, accept: "Clear", is_destructive: true) {
    store.clear_blocks()
  }
}
