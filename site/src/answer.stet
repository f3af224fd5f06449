// The answer for the last block or bag, in letters that can be read from across the table.
import ./advice { Advice }
import ./caption { Caption }
import ./colors
import ./cutting_mat { CuttingMat }
import ./rules/day { Bagging, Entry, UndoRefusal }
import ./rules/fit { Block, Dimensions }
import ./rules/undo_memory { Removal }
import ./rules/wording
import ./scrolling
import ./store
import ./typing

const sample_star = Block {
  maker: "",
  size: Dimensions { width: 100, height: 100 },
  has_points: true,
}

pub view Answer() {
  <section id={scrolling.answer_id} role="status" aria-label="Answer">
    // The keys make the answer settle in afresh when a repeat would otherwise look the same.
    match store.news {
      :nothing => <Welcome/>
      :sorted(entry) => <Sorted key={entry.number} entry={entry}/>
      :undone(removal) => <Undone key={removal.entry.number} removal={removal}/>
      :bagged(bagging) => <Bagged key={bagging.bag} bagging={bagging}/>
      :not_undone(refusal) => <NotUndone refusal={refusal}/>
      :handed_back(number) => <HandedBack number={number}/>
    }
  </section>
}

// Every answer has its words in this frame, and may have a block pictured beside them.
view Frame(color: Str, children: view(), pictured: Entry? = none) {
  <div class="answer dye-{color}">
    <div id={scrolling.words_id} class="words">children()</div>
    if pictured is some(entry) { <CuttingMat entry={entry}/> }
  </div>
}

view Welcome() {
  <Frame color="indigo" pictured={Entry { number: 1, block: sample_star, placement: none }}>
    <p class="about">"Ruler ready?"</p>
    <h2 class="long">"First block, please"</h2>
    <p class="advice">"Type the maker, width and height below."</p>
    <p class="more">"Its pile and its trim will show here."</p>
  </Frame>
}

view Undone(removal: Removal) {
  keeps_points = removal.entry.block.has_points and typing.is_correction and typing.is_marked

  <Frame color={colors.wicker}>
    <p class="about"><Caption entry={removal.entry}/></p>
    <h2>"Undone"</h2>
    <p class="advice">"Take it back out of {removal.place}"</p>
    <p class="more">
      if keeps_points { "It keeps its points. " }
      if not typing.draft.is_blank() {
        "To sort it again as it was, press Esc and then Enter."
      } else if keeps_points {
        "Press Enter to sort it again, or retype its size."
      } else {
        "Press Enter to sort it again, or retype its size and points."
      }
    </p>
  </Frame>
}

view Sorted(entry: Entry) {
  live destination = wording.destination(store.day, entry)

  <Frame color={colors.of_block(entry)} pictured={entry}>
    <p class="about"><Caption entry={entry}/></p>
    <h2 class.long={@destination.char_count() > 12}>{@destination}</h2>
    <p class="advice" class.reason={entry.placement is none}>
      <Advice entry={entry}/>
    </p>
    if wording.progress(store.day, entry) is some(progress) { <p class="more">{progress}</p> }
  </Frame>
}

view Bagged(bagging: Bagging) {
  pile = store.day.bags.get(bagging.bag) else return

  <Frame color={pile.dye.name}>
    <h2>"Bag {bagging.bag}"</h2>
    <p class="advice">"{pile.name} goes into it"</p>
    <p class="more">{wording.to_fetch(bagging.fetched)}</p>
  </Frame>
}

view HandedBack(number: Int) {
  <Frame color={colors.wicker}>
    <p class="about"><b>"No. {number}"</b></p>
    <h2>"Handed back"</h2>
    <p class="more">"There’s nothing to repeat, so type the next maker’s name."</p>
  </Frame>
}

view NotUndone(refusal: UndoRefusal) {
  <Frame color={colors.wicker}>
    <h2 class="long">{wording.undo_refusal(refusal)}</h2>
    <p class="more">"Nothing has changed."</p>
  </Frame>
}
