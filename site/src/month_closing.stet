// The steps to closing a month, and the way to reopen it.
import calls
import icons { Icon }
import time { YearMonth }
import widgets/dialog
import ../../share/months { month_name }
import ../../share/report { Report }
import ../../src/account { Signature }
import ../../src/checklist { Checklist }
import ../../src/closing
import ./parts { Field, FormButtons, FormDialog }
import ./show

pub view Closing(shown: Report, list: Checklist) {
  <section class="card stack" aria-label="Closing">
    if list.closed is some(closed) {
      <ClosedNotice month={shown.month} closed={closed} may_reopen={list.may_reopen}/>
    } else {
      <div class="row">
        <Steps list={list}/>
        if list.may_close { <CloseButton shown={shown} list={list}/> }
      </div>
      if list.may_close and list.steps.all(step => step.is_done) { <Warnings list={list}/> }
    }
  </section>
}

view Steps(list: Checklist) {
  <ol class="steps">
    for step in list.steps {
      <li class.done={step.is_done}>
        <Icon name={if step.is_done { icons.circle_check } else { icons.circle_dashed }}/>
        <div><strong>{step.title}</strong><small class="muted">{step.detail}</small></div>
      </li>
    }
  </ol>
}

view Warnings(list: Checklist) {
  if list.obstacle is some(obstacle) {
    <p class="alert danger">{obstacle}</p>
  } else {
    for i, warning in list.warnings key i { <p class="alert warning">{warning}</p> }
  }
}

view CloseButton(shown: Report, list: Checklist) {
  live decision = calls.deciding_on(shown)

  fn close() {
    total = show.money(shown.costs.total(), shown.currency)
    detail = "The labs will be charged {total} in all, and the month's entries will be locked."
    if await dialog.confirm(
      "Close {month_name(shown.month)}?",
      detail,
      accept: "Close and charge",
    ) {
      await Server.closing.close(@decision.seen)
    }
  }

  <button class="primary" disabled={list.obstacle is not none} on.click={await close()}>
    <Icon name={icons.lock}/> "Close month"
  </button>
}

view ClosedNotice(month: YearMonth, closed: Signature, may_reopen: Bool) {
  live decision = calls.deciding_on(closed)
  var is_asking = false

  <div class="row">
    <p>"Closed by {show.signature(closed)}. These charges are final."</p>
    if may_reopen {
      <button class="end screen-only" on.click={@is_asking = true}>
        <Icon name={icons.lock_open}/> "Reopen"
      </button>
    }
  </div>
  if @is_asking {
    <FormDialog title="Reopen {month_name(month)}" on.close={@is_asking = false}>
      <form on.submit={await Server.closing.reopen(month, @decision.seen, form)}>
        <p>"A correction can change what every lab pays, even if they've been billed."</p>
        <Field label="Reason" hint="Every lab will see this." name="reason" required/>
        <FormButtons submit="Reopen month" on.cancel={@is_asking = false}/>
      </form>
    </FormDialog>
  }
}
