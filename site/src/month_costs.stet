// A month's purchases, recycling cost and conversion factor.
import calls
import editing { Draft }
import widgets/toasts
import ../../src/costs { ListedPurchase, MonthCosts, TermsEntry }
import ./parts { DeleteButton, Entry, Field }
import ./show

pub view Purchases(entered: MonthCosts) {
  <section class="card stack" aria-label="New helium">
    <header class="row">
      <h2>"New helium"</h2>
      total = entered.purchases.sum(purchase => purchase.details.cost)
      <strong class="sum end">{show.money(total, entered.currency)}</strong>
    </header>
    if entered.purchases.is_empty() {
      <p class="muted">"No purchases have been entered."</p>
    } else {
      <ul class="list purchases">
        for purchase in entered.purchases { <PurchaseRow entered={entered} purchase={purchase}/> }
      </ul>
    }
    if entered.may_edit { <NewPurchaseForm entered={entered}/> }
  </section>
}

view PurchaseRow(entered: MonthCosts, purchase: ListedPurchase) {
  live decision = calls.deciding_on(purchase)
  live details = purchase.details

  <li>
    <div>
      {@details.supplier}
      <small>
        "{show.liters(@details.liters)} at {show.price(@details.cost, @details.liters, entered.currency)}"
      </small>
    </div>
    <span class="number">{show.money(@details.cost, entered.currency)}</span>
    if entered.may_edit {
      <DeleteButton
        what="the purchase from {@details.supplier}"
        on.confirm={await Server.costs.delete_purchase(@decision.seen)}
      />
    }
  </li>
}

view NewPurchaseForm(entered: MonthCosts) {
  <form
    class="entry-form"
    on.submit={
      await Server.costs.add_purchase(entered.month, form)
      form.reset()
    }
  >
    <Field label="Supplier or invoice" name="supplier" required/>
    <Field label="Liters" name="liters" inputmode="decimal" autocomplete="off" required/>
    <Field
      label="Cost ({entered.currency})"
      name="cost"
      inputmode="decimal"
      autocomplete="off"
      required
    />
    <button>"Add purchase"</button>
  </form>
}

pub view Terms(entered: MonthCosts) {
  <section class="card stack" aria-label="Recycling">
    <h2>"Recycling"</h2>
    if entered.may_edit {
      <TermsForm entered={entered}/>
    } else {
      <dl class="ledger">
        TermsEntry { recycling_cost, factor } = entered.terms
        <Entry label="Cost" figure={show.money(recycling_cost, entered.currency)}/>
        <Entry label="Conversion factor" figure={show.factor(factor)}/>
      </dl>
    }
  </section>
}

view TermsForm(entered: MonthCosts) {
  var draft = Draft.of(entered.terms).preset((edit new) => new.factor.set(entered.working_factor))

  <form
    edits={edit @draft}
    key="{entered.month}"
    on.submit={
      await Server.costs.set_terms(entered.month, form)
      toasts.show("The recycling figures have been saved.", kind: :success)
    }
  >
    <Field
      label="Recycling cost ({entered.currency})"
      inputmode="decimal"
      autocomplete="off"
      value={edit @draft.recycling_cost}
    />
    <Field
      label="Conversion factor"
      hint="The m³ of gas that one liter of liquid becomes."
      inputmode="decimal"
      autocomplete="off"
      value={edit @draft.factor}
    />
    <footer><button>"Save figures"</button></footer>
  </form>
}
