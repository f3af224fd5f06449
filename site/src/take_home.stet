// A sheet to go home with each pile, so that nobody has to measure its blocks again.
import icons { Icon }
import ./advice { Advice }
import ./patchwork { Quilt }
import ./rules/makers
import ./rules/pile { Pile }
import ./rules/wording
import ./store

pub view TakeHome() {
  live started = store.day.piles.filter((id, _) => store.day.count_in(id) > 0)

  <div class="sheets">
    <section class="sheet introduction">
      <header>
        <h2>"A sheet for each pile"</h2>
        <button class="primary" disabled={@started.size == 0} on.click={Window.print()}>
          <Icon name={icons.printer}/> "Print the sheets"
        </button>
      </header>
      <p>
        if @started.size == 0 { "A pile gets its sheet with its first block. " }
        "Pin each block’s number to it, and whoever sews the quilt can trim it without measuring."
      </p>
    </section>
    for id, pile in @started key id { <PileSheet id={id} pile={pile}/> }
  </div>
}

view PileSheet(id: Int, pile: Pile) {
  live people = makers.all(store.day.entries.filter(entry => entry.is_in(id)))

  <article class="sheet dye-{pile.dye.name}">
    <div class="facts">
      <h2>{pile.name}</h2>
      <p>{wording.layout(pile)}</p>
      <p>{wording.finished_size(pile)}</p>
      <p><b>{wording.tally(store.day, id)}</b></p>
      <div class="picture"><Quilt pile={pile} blocks={store.day.blocks_in(id)}/></div>
      <p class="credit">"Pieced by {@people.join(", ")}"</p>
    </div>
    <ul>
      for entry in store.day.entries key entry.number {
        placement = entry.placement else continue
        if placement.pile_id != id { continue }
        <li class.to-trim={placement.finish != :as_is}>
          <span><b>"No. {entry.number}"</b> " {wording.block(entry.block)} "</span>
          <span class="trim"><Advice entry={entry}/></span>
        </li>
      }
    </ul>
  </article>
}
