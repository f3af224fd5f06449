import ./answer { Answer }
import ./entry_form { EntryForm }

view Page() {
  <div class="page light">
    <header><h1>"Quilt Block Sorting Table"</h1></header>
    <main class="sorting">
      <Answer/>
      <EntryForm/>
    </main>
  </div>
}
