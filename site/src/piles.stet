// The row of piles, each drawn as the quilt that it's becoming.
import ./patchwork { Quilt }
import ./rules/pile { Pile }
import ./rules/wording
import ./store

pub view Piles() {
  <ul class="piles" aria-label="Piles">
    for id, pile in store.day.piles key id {
      <PileCard id={id} pile={pile}/>
    }
  </ul>
}

view PileCard(id: Int, pile: Pile) {
  live needed = store.day.still_needed(id)

  <li class="pile dye-{pile.dye.name}" class.latest={store.latest?.is_in(id) == true}>
    <header><h3>{pile.name}</h3> <p>{wording.block_size(pile.block_size)}</p></header>
    <div class="picture"><Quilt pile={pile} blocks={store.day.blocks_in(id)}/></div>
    <p class="needs">
      if @needed == 0 {
        <strong>"✓"</strong> " Ready to sew"
      } else {
        "needs " <strong>"{@needed}"</strong> " of {pile.capacity()}"
      }
    </p>
  </li>
}
