// Small views that several screens use.
import icons { Icon }
import time { YearMonth }
import extra/data_table
import widgets/dialog
import ../../share/months { month_name }
import ../../share/report { Report, Stage }
import ./show

// A table that starts from this has all its rows on one page.
pub const one_page = data_table.Query { page_size: 1_000_000 }

// An input and its label. If what's typed is refused, Stet puts the reason after the label, inside
// the div.
pub view Field(label: Str, hint: Str = "", ...input) {
  <div class="field">
    <label>{label} <input .../></label>
    if not hint.is_empty() { <small class="muted">{hint}</small> }
  </div>
}

pub view FormDialog(title: Str, on.close, children: view()) {
  <dialog.Dialog aria-label={title} on.close={on.close()}>
    <div class="stack">
      <h2>{title}</h2>
      children()
    </div>
  </dialog.Dialog>
}

pub view FormButtons(submit: Str, on.cancel) {
  <footer>
    <button class="primary">{submit}</button>
    <button type="button" on.click={on.cancel()}>"Cancel"</button>
  </footer>
}

pub view EditButton(what: Str, ...button) {
  <button class="ghost icon small" aria-label="Edit {what}" data-tip="Edit" ...>
    <Icon name={icons.pencil}/>
  </button>
}

pub view DeleteButton(what: Str, on.confirm) {
  <button
    class="ghost icon small"
    aria-label="Delete {what}"
    data-tip="Delete"
    on.click={
      if await dialog.confirm("Delete {what}?", accept: "Delete", is_destructive: true) {
        await on.confirm()
      }
    }
  >
    <Icon name={icons.trash_2}/>
  </button>
}

// The options of a select, newest first.
pub view MonthOptions(choices: List<YearMonth>) {
  for month in choices.reversed() key "{month}" {
    <option value="{month}">{month_name(month)}</option>
  }
}

// One of the figures in a `<dl class="stats">`.
pub view Stat(label: Str, figure: Str, note: Str) {
  <div><dt>{label}</dt><dd>{figure}</dd><dd>{note}</dd></div>
}

pub view StageBadge(stage: Stage) {
  <span
    class="badge"
    class.primary={stage is :running}
    class.warning={stage is :waiting}
    class.success={stage is :ready}
  >
    if stage is :closed { <Icon name={icons.lock}/> }
    {stage.label}
  </span>
}

// Names each missing reading from an earlier month that this one's charges wait for.
pub view Waits(shown: Report) {
  for row in shown.rows {
    :waits_for(unread) = row.brought_in else continue
    <p class="alert warning waits">
      "{month_name(shown.month)} waits for {row.lab_name}'s {month_name(unread)} reading."
    </p>
  }
}

pub view RateBar(rate: F64?) {
  <span class="rate">
    if rate is some(known) {
      <span class="rate-bar"><span style.width="{100.0 * known}%"></span></span>
    }
    <span class="rate-figure">{show.percent(rate)}</span>
  </span>
}

// One of the figures in a `<dl class="ledger">`. `working` says how it comes about.
pub view Entry(label: Str, figure: Str, working: Str = "", ...div) {
  <div ...>
    <dt>{label}</dt>
    <dd>{figure}</dd>
    if not working.is_empty() { <dd class="working">{working}</dd> }
  </div>
}
