// The form that adds a lab, or edits one.
import editing { Draft }
import text_search
import widgets/combobox { MultiSelect, Option }
import ../../src/labs { ListedLab }
import ../../src/people { Person }
import ./parts { Field, FormButtons, FormDialog }

pub view LabDialog(lab: ListedLab?, on.close) {
  var draft = Draft.of(copy lab?.details)

  <FormDialog title={if lab is none { "New lab" } else { "Edit lab" }} on.close={on.close()}>
    <form
      edits={edit @draft}
      key={lab?.id}
      on.submit={
        if lab is some(saved) {
          await Server.labs.update(saved.id, form)
        } else {
          _ = await Server.labs.add(form)
        }
        on.close()
      }
    >
      <Field label="Name" value={edit @draft.name} required/>
      <Field
        label="Account code"
        hint="Optional. It goes on the lab's statements, for the finance office."
        value={edit @draft.account_code}
      />
      <Field
        label="Longest fill (months)"
        hint="From 1 to 12. Lowering it leaves the lab's saved fills alone."
        inputmode="numeric"
        value={edit @draft.fill_limit}
        required
      />
      <ManagerPicker
        chosen_ids={@draft.manager_ids.value() else []}
        on.change={@draft.manager_ids.set(value)}
      />
      <FormButtons submit="Save lab" on.cancel={on.close()}/>
    </form>
  </FormDialog>
}

view ManagerPicker(chosen_ids: List<Text>, on.change: List<Text>) {
  live everyone = Server.people.list()
  live options = (@everyone else []).map(option_for)
  var search = ""

  <div class="field">
    <label for="managers">"Managers"</label>
    <MultiSelect
      id="managers"
      chosen={@options.filter(option => chosen_ids.has(option.value))}
      options={@options.filter(option => text_search.contains(option.label, @search))}
      on.search={@search = value}
      on.change={on.change(value.map(option => option.value))}
    />
    <small class="muted">
      "They enter its fills and readings. Invite someone new under People."
    </small>
  </div>
}

// The address comes first, since people choose their own names and two may have the same one.
fn option_for(person: Person) -> Option {
  Option { value: person.id, label: "{person.email} ({person.name})" }
}
