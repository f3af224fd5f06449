// A sheet to go home with each bag and each pile, so that nobody has to measure its blocks again.
import icons { Icon }
import ./advice { Advice }
import ./caption { Caption, Names }
import ./patchwork { Quilt }
import ./rules/day { Entry }
import ./rules/makers
import ./rules/pile { Pile }
import ./rules/wording
import ./store

pub view TakeHome() {
  live started = store.day.piles.filter((id, _) => store.day.count_in(id) > 0)
  live has_no_sheets = @started.size == 0 and store.day.bags.size == 0

  <div class="sheets">
    <section class="sheet introduction">
      <header>
        <h2>"A sheet for each bag and pile"</h2>
        <button class="primary" disabled={@has_no_sheets} on.click={Window.print()}>
          <Icon name={icons.printer}/> "Print the sheets"
        </button>
      </header>
      <p>
        if @has_no_sheets { "A pile gets its sheet with its first block. " }
        "Pin each block’s number to it, and whoever sews the quilt can trim it without measuring."
      </p>
    </section>
    for number, pile in store.day.bags key number {
      <Sheet
        title={wording.bag(number, pile)}
        pile={pile}
        entries={store.day.entries_in_bag(number)}
      />
    }
    for id, pile in @started key id {
      <Sheet title={pile.name} pile={pile} entries={store.day.entries_in(id)}/>
    }
  </div>
}

view Sheet(title: Str, pile: Pile, entries: List<Entry>) {
  live people = makers.all(entries)

  <article class="sheet dye-{pile.dye.name}">
    <div class="facts">
      <h2>{title}</h2>
      <p>{wording.layout(pile)}</p>
      <p>{wording.finished_size(pile)}</p>
      <p><b>{wording.tally(pile, entries.size)}</b></p>
      <div class="picture"><Quilt pile={pile} blocks={entries.map(entry => entry.block)}/></div>
      <p class="credit">"Pieced by " <Names makers={@people}/></p>
    </div>
    <ul>
      for entry in entries key entry.number {
        <li class.to-trim={entry.placement?.finish is some(:trim(_, _))}>
          <span><Caption entry={entry}/> " "</span>
          <span class="trim"><Advice entry={entry}/></span>
        </li>
      }
    </ul>
  </article>
}
