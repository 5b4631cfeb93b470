// Small views that several screens use.
import icons { Icon }
import time { YearMonth }
import widgets/dialog
import ../../share/months { month_name }

// An input and its label. If what's typed is refused, Stet puts the reason after the label, inside
// the div.
pub view Field(label: Str, hint: Str = "", ...input) {
  <div class="field">
    <label>{label} <input .../></label>
    if not hint.is_empty() { <small class="muted">{hint}</small> }
  </div>
}

pub view FormDialog(title: Str, on.close, children: view()) {
  <dialog.Dialog aria-label={title} on.close={on.close()}>
    <div class="stack">
      <h2>{title}</h2>
      children()
    </div>
  </dialog.Dialog>
}

pub view FormButtons(submit: Str, on.cancel) {
  <footer>
    <button class="primary">{submit}</button>
    <button type="button" on.click={on.cancel()}>"Cancel"</button>
  </footer>
}

pub view EditButton(what: Str, ...button) {
  <button class="ghost icon small" aria-label="Edit {what}" data-tip="Edit" ...>
    <Icon name={icons.pencil}/>
  </button>
}

pub view DeleteButton(what: Str, on.confirm) {
  <button
    class="ghost icon small"
    aria-label="Delete {what}"
    data-tip="Delete"
    on.click={
      if await dialog.confirm("Delete {what}?", accept: "Delete", is_destructive: true) {
        await on.confirm()
      }
    }
  >
    <Icon name={icons.trash_2}/>
  </button>
}

// The options of a select, newest first.
pub view MonthOptions(choices: List<YearMonth>) {
  for month in choices.reversed() key "{month}" {
    <option value="{month}">{month_name(month)}</option>
  }
}
