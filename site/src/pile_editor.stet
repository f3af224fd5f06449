// The dialog in which a pile is added or changed.
import widgets/dialog
import ./rules/day { PileRefusal }
import ./rules/pile { Dye }
import ./rules/pile_draft { Mistake, PileDraft }
import ./rules/wording
import ./store

// `id` is none for a new pile.
pub view PileEditor(id: Int?, initial: PileDraft, on.close) {
  var draft = initial
  var problem = ""
  live has_blocks = id is some(known) and store.day.count_in(known) > 0
  live title = if id is none { "A new pile" } else { "Change this pile" }

  fn save() {
    others = store.day.piles.filter((other, _) => other != id).values()
    store.save_pile(id, @draft.to_pile(others)) catch error {
      @problem = match error {
        Mistake(mistake) => mistake.message
        PileRefusal(refusal) => wording.pile_refusal(refusal)
      }

      return
    }

    on.close()
  }

  <dialog.Dialog aria-label={@title} on.close={on.close()}>
    <form autocomplete="off" on.submit={save()}>
      <h2>{@title}</h2>
      <label>"Name" <input maxlength="20" value={edit @draft.name}/></label>
      <DyePicker chosen={edit @draft.dye}/>
      <div class="pair">
        <label>"Block width" <input disabled={@has_blocks} value={edit @draft.width}/></label>
        <label>"Block height" <input disabled={@has_blocks} value={edit @draft.height}/></label>
        <small>
          if @has_blocks {
            {wording.pile_refusal(:has_blocks)}
          } else {
            "Type 12 4 for 12½”, and include the seams."
          }
        </small>
      </div>
      <div class="pair">
        <label>"Blocks across" <input inputmode="numeric" value={edit @draft.across}/></label>
        <label>"Blocks down" <input inputmode="numeric" value={edit @draft.down}/></label>
      </div>
      if not @problem.is_empty() { <p class="alert danger" role="alert">{@problem}</p> }
      <footer>
        <button type="button" on.click={on.close()}>"Cancel"</button>
        <button class="primary">"Save pile"</button>
      </footer>
    </form>
  </dialog.Dialog>
}

view DyePicker(edit chosen: Dye) {
  <div class="dyes" role="group" aria-label="Color">
    for dye in Dye.all {
      <button
        type="button"
        class="dye-{dye.name}"
        aria-label={dye.label}
        aria-pressed={dye == @chosen}
        on.click={@chosen = dye}
      ></button>
    }
  </div>
}
