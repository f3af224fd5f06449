// The row of fields in which a block is typed.
import icons { Icon }
import widgets/combobox
import widgets/shortcuts
import ./cursor
import ./field_text
import ./keyboard
import ./points_key
import ./rules/draft { Field }
import ./rules/inches { Length }
import ./rules/makers
import ./rules/wording
import ./store
import ./typing

// The block whose measurements Enter would repeat just now.
live repeated = if typing.draft.is_blank() { store.last_block } else { none }

// Someone who taps the points key just after Enter may think that it marks the block before.
live may_be_late_points = typing.draft.points == true
  and @repeated?.has_points == false
  and store.news is :sorted(last)
  and last.bag is none

// Called on going to another screen. With nothing typed, there's no place to come back to.
pub fn leave() {
  field_text.end_composing()
  if typing.draft.is_blank() { cursor.note(:maker) }
}

pub view EntryForm() {
  <form
    class="entry"
    aria-label="Next block"
    autocomplete="off"
    on.submit={typing.enter(none)}
    on.keydown={keyboard.keep_own_keys(event)}
  >
    <MakerField/>
    <LengthField field={:width} label="Width" last={@repeated?.size.width}/>
    <LengthField field={:height} label="Height" last={@repeated?.size.height}/>
    <PointsField/>
    <SortButton/>
    <Hint/>
    <UndoButton/>
  </form>
}

// Someone who comes back with more blocks is suggested after a letter or two.
view MakerField() {
  <label class="maker" on.keydown={keyboard.catch_enter(:maker, event)}>
    "Maker"
    <combobox.Combobox
      id="maker"
      aria-label="Maker"
      autofocus={cursor.field == :maker}
      autocapitalize="words"
      spellcheck="false"
      placeholder={store.last_block?.maker}
      aria-invalid={typing.stuck_at == :maker}
      text={field_text.shown(:maker)}
      options={makers.completing(store.day.entries, typing.draft.maker)}
      no_options=""
      on.beforeinput={points_key.catch_text(:maker, event)}
      on.input={field_text.change(:maker, value)}
      on.compositionstart={field_text.start_composing(:maker)}
      on.compositionend={field_text.end_composing()}
      on.pick={typing.pick_maker(value)}
      on.focus={cursor.note(:maker)}
    >
      view row(name) { <span class="suggestion">{name}</span> }
    </combobox.Combobox>
  </label>
}

view LengthField(field: Field, label: Str, last: Length?) {
  text = typing.draft.text(field)

  <div class="length">
    <label>
      {label}
      <input
        id={field.name}
        autofocus={cursor.field == field}
        placeholder={last.map(eighths => inches.show(eighths))}
        aria-invalid={typing.stuck_at == field}
        value={field_text.shown(field)}
        on.beforeinput={points_key.catch_text(field, event)}
        on.input={field_text.change(field, value)}
        on.compositionstart={field_text.start_composing(field)}
        on.compositionend={field_text.end_composing()}
        on.focus={cursor.note(field)}
        on.keydown={keyboard.catch_enter(field, event)}
      />
    </label>
    if inches.read(text) is some(eighths) { <span class="reading">{wording.length(eighths)}</span> }
  </div>
}

view PointsField() {
  live is_repeated =
    not typing.is_marked and typing.draft.points is none and @repeated?.has_points == true

  <label class="points" class.repeated={@is_repeated}>
    <input
      type="checkbox"
      checked={typing.is_marked}
      on.change={typing.set_points(checked)}
      on.keydown={keyboard.catch_enter(none, event)}
    />
    if @is_repeated { "Points again" } else { "Has points" }
    <kbd aria-hidden="true">"+"</kbd>
  </label>
}

// Sort it turns into Same again, which mustn't take the second half of a double click.
view SortButton() {
  var was_repeat = false

  fn click(event: PointerEvent) {
    if event.click_count == 2 and not @was_repeat {
      event.prevent_default()
      cursor.restore()
    }

    @was_repeat = @repeated is not none
  }

  <button class="primary" on.click={click(event)}>
    if @repeated is none { "Sort it" } else { "Same again" }
    <kbd aria-hidden="true">"Enter"</kbd>
  </button>
}

view UndoButton() {
  <button
    type="button"
    class="undo"
    disabled={not store.undo_has_answer}
    on.click={if event.click_count <= 1 { typing.undo() } else { cursor.restore() }}
  >
    <Icon name={icons.undo_2}/>
    "Undo"
    if typing.draft.is_blank() {
      <span class="keys" aria-hidden="true"><shortcuts.KeyCaps keys="mod+z"/></span>
    }
  </button>
}

view Hint() {
  if typing.stuck_at is some(field) {
    <p class="hint problem" role="alert">
      if field == :maker {
        "Type the maker’s name first."
      } else {
        "Type the {field.name} as inches, a space, then eighths from 0 to 7. So 12 3 is 12⅜”."
      }
    </p>
  } else if @may_be_late_points {
    <p class="hint">
      "Points are marked for the "
      <b>"next"</b>
      " block. For the one above, Undo and then press Enter."
    </p>
  } else if @repeated is not none {
    <p class="hint">
      <b>"Enter"</b>
      " for another just like it, a "
      <b>"number"</b>
      " for the same maker’s next size, or the next "
      <b>"name"</b> "."
    </p>
  } else {
    <p class="hint">"Inches, a space, then eighths: " <b>"12 3"</b> " is 12⅜”. Enter moves on."</p>
  }
}
