// Every block of the day, to search or to download.
import browser
import extra/data_table { DataTable, column }
import ./advice { Advice }
import ./hand_back { HandBack }
import ./rules/ledger
import ./rules/makers
import ./store

pub view AllBlocks() {
  live columns = [
    column("number", "No."),
    column("maker", "Maker", cell_class: "wrap"),
    column("measured", "Measured", sortable: false),
    column("points", "Points"),
    column("pile", "Pile", filter: true),
    column("advice", "Trim or reason", sortable: false, cell_class: "wrap"),
    data_table.actions_column("Hand back", width: 140),
  ]
  live table = data_table.table(
    ledger.lines(store.day),
    line => "{line.number}",
    @columns,
    default_sort: "-number",
  )

  blocks = store.day.entries.size.with_noun("block", "blocks")
  people = makers.all(store.day.entries).size.with_noun("maker", "makers")

  <section class="sheet">
    <header>
      <h2>"{blocks} from {people}"</h2>
      <button class="primary" disabled={store.day.entries.is_empty()} on.click={download()}>
        "Download a spreadsheet"
      </button>
    </header>
    if store.day.entries.is_empty() {
      <p>"Each block will be listed here as it’s handed in."</p>
    } else {
      <DataTable table={@table} label="Blocks">
        view cell(line, field) {
          if field == "advice" {
            <span><Advice entry={store.day.entry(line.number)}/></span>
          } else if field == "actions" {
            <HandBack entry={store.day.entry(line.number)}/>
          } else {
            "{@table.cell_text(line, field)}"
          }
        }
      </DataTable>
    }
  </section>
}

fn download() {
  Files.download(File([ledger.to_csv(store.day)], "quilt-blocks.csv"))
}
