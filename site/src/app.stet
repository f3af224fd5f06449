import ./answer { Answer }
import ./entry_form { EntryForm }
import ./piles { Piles }

view Page() {
  <div class="page light">
    <header><h1>"Quilt Block Sorting Table"</h1></header>
    <main class="sorting">
      <Answer/>
      <EntryForm/>
      <Piles/>
    </main>
  </div>
}
