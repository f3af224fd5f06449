import browser
import icons { Icon }
import site
import widgets/dialog
import widgets/tabs
import ./all_blocks { AllBlocks }
import ./answer { Answer }
import ./basket { Basket }
import ./cursor
import ./entry_form { EntryForm }
import ./hand_back
import ./help { Help }
import ./keyboard
import ./piles { Piles }
import ./rules/day { Day }
import ./rules/spares
import ./setup { Setup }
import ./store
import ./take_home { TakeHome }

// There may be no signal at an outdoor table, so the page keeps a copy of itself.
const config = site.Config { base: "./", offline: site.Offline { files: ["icon.svg"] } }

// The day's blocks are never cleared unless someone has been asked, and has said yes.
claim before store.clear_blocks() { dialog.confirm returned true }

// No other function of the store can go around that, or remove a pile unasked.
claim before Day.clear_blocks(_) { dialog.confirm returned true }
claim before Day.remove_empty_pile(_, _) { dialog.confirm returned true }

// Bagging is final too, and so are the next day and handing a block back.
claim before Day.start_next_day(_) { dialog.confirm returned true }
claim before Day.bag(_, _) { dialog.confirm returned true }
claim before Day.hand_back(_, _) { dialog.confirm returned true }

// The block that's handed back is one that the question was about.
claim before Day.hand_back(_, entry) { hand_back.is_agreed(entry) returned true }

table Screen | label: Str {
  sorting    | "Sort"
  basket     | "Spares"
  all_blocks | "All blocks"
  take_home  | "Take home"
  setup      | "Set up"
}

var screen = Screen.sorting

fn show(next: Screen) {
  if next != :sorting { entry_form.leave() }
  @screen = next
}

fn press(event: KeyEvent) {
  if @screen == :sorting {
    keyboard.press(event)
  } else if event.key == "Escape" {
    @screen = :sorting
  }
}

fn close_help() {
  help.close()
  @screen = :sorting
}

view Page() {
  <div class="page light" on.keydown={press(event)}>
    <header>
      <h1>"Quilt Block Sorting Table"</h1>
      <tabs.Tabs
        id="screens"
        aria-label="Screens"
        items={Screen.all}
        selected={@screen}
        on.select={show(value)}
      >
        view label(screen) {
          {screen.label}
          if screen == :basket { " ({spares.blocks(store.day).size})" }
        }
      </tabs.Tabs>
      <button on.click={help.open()} on.keydown={keyboard.keep_own_keys(event)}>
        <Icon name={icons.keyboard}/> "Help"
      </button>
    </header>
    <main>
      if store.is_unreadable {
        <p class="alert danger" role="alert">
          "The day that was saved here couldn’t be read, so this is a fresh one."
        </p>
      }
      <tabs.Panel id="screens">
        match @screen {
          :sorting => <Sorting/>
          :basket => <Basket/>
          :all_blocks => <AllBlocks/>
          :take_home => <TakeHome/>
          :setup => <Setup/>
        }
      </tabs.Panel>
    </main>
    if help.is_open { <Help on.close={close_help()}/> }
    <dialog.ConfirmDialog/>
  </div>
}

view Sorting() {
  // The margins are outside every view, so it's the document that listens for a stray press.
  <div
    class="sorting"
    on.mount={document.on_mousedown(pressed => cursor.ignore_stray_press(pressed))}
  >
    <Answer/> <EntryForm/> <Piles/>
  </div>
}
