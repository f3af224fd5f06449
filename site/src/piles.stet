// The row of piles, each drawn as the quilt that it's becoming.
import ./bagging
import ./keyboard
import ./patchwork { Quilt }
import ./rules/pile { Pile }
import ./rules/wording
import ./store

pub view Piles() {
  <ul class="piles" aria-label="Piles">
    for id, pile in store.day.piles key id {
      <PileCard id={id} pile={pile}/>
    }
  </ul>
}

view PileCard(id: Int, pile: Pile) {
  live needed = store.day.still_needed(id)

  <li class="pile dye-{pile.dye.name}" class.latest={store.news.is_about(id)}>
    <header>
      <h3 id="pile-{id}">{pile.name}</h3> <p>{wording.block_size(pile.block_size)}</p>
    </header>
    <div class="picture"><Quilt pile={pile} blocks={store.day.blocks_in(id)}/></div>
    if @needed == 0 {
      <div class="full">
        <p class="needs"><strong>"✓"</strong> " Ready to sew"</p>
        <button
          class="primary"
          aria-describedby="pile-{id}"
          on.click={bagging.ask_to_bag(id)}
          on.keydown={keyboard.keep_own_keys(event)}
        >
          "Bag it"
        </button>
      </div>
    } else {
      <p class="needs">"needs " <strong>"{@needed}"</strong> " of {pile.capacity()}"</p>
    }
  </li>
}
