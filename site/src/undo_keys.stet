// A browser may have one list of undo steps for the whole page. Ctrl+Z then changes whichever field
// was last typed in, and takes the cursor there. A field's steps also outlast a form's reset, so
// a form that's used again gives its fields a new `key`.
import browser

pub fn is_undo_or_redo(change: Event?) -> Bool {
  change?.as<InputEvent>()?.input_type.starts_with("history") == true
}

pub fn keep_undo_at_the_cursor() {
  document.on_beforeinput(change => {
    has_cursor = change.target?.as<Element>()?.matches(":focus") == true
    if is_undo_or_redo(change) and not has_cursor { change.prevent_default() }
  })
}
