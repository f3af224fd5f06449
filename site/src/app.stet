import ./answer { Answer }
import ./entry_form { EntryForm }
import ./keyboard
import ./piles { Piles }

view Page() {
  <div class="page light" on.keydown={keyboard.press(event)}>
    <header><h1>"Quilt Block Sorting Table"</h1></header>
    <main class="sorting">
      <Answer/>
      <EntryForm/>
      <Piles/>
    </main>
  </div>
}
