// The facility manager's list of labs.
import calls
import icons { Icon }
import extra/data_table
import ../../src/labs { ListedLab }
import ./lab_form { LabDialog }
import ./layout { Shell }
import ./parts { DeleteButton, EditButton, one_page }

view LabsScreen() at "/labs" in Shell {
  live all_labs = await Server.labs.list()
  live columns = [
    data_table.column("details.name", "Lab"),
    data_table.column("details.account_code", "Account"),
    data_table.column("managers", "Managers", cell_class: "wrap"),
    data_table.column("meter_count", "Meters in use"),
    data_table.actions_column("Actions", width: 96),
  ]
  var query = one_page
  live table =
    data_table.table(@all_labs, lab => lab.id, @columns, @query, on.query: @query = value)
  var is_adding = false
  var edited_id: Text? = none

  <title>"Labs"</title>
  <header>
    <hgroup><h1>"Labs"</h1><p>"Everyone who shares the helium bill."</p></hgroup>
    <button class="primary" on.click={@is_adding = true}>
      <Icon name={icons.plus}/> "Add a lab"
    </button>
  </header>
  <div class="card">
    <data_table.Table table={@table} label="Labs" empty="There are no labs yet.">
      view cell(lab, field) {
        match field {
          "details.name" => <a href="/labs/{lab.id}">{lab.details.name}</a>
          "meter_count" => <MetersLink lab={lab}/>
          "managers" if lab.managers.is_empty() => <span class="muted">"Nobody yet"</span>
          "actions" => <LabButtons lab={lab} on.edit={@edited_id = lab.id}/>
          else => "{@table.cell_text(lab, field)}"
        }
      }
    </data_table.Table>
  </div>
  if @is_adding { <LabDialog lab={none} on.close={@is_adding = false}/> }
  if @all_labs.first_where(lab => lab.id == @edited_id) is some(edited) {
    <LabDialog lab={edited} on.close={@edited_id = none}/>
  }
}

view MetersLink(lab: ListedLab) {
  <a href="/labs/{lab.id}?tab=meters">
    if lab.meter_count == 0 {
      "Add a meter"
    } else {
      "{lab.meter_count.with_noun("meter", "meters")}"
    }
  </a>
}

view LabButtons(lab: ListedLab, on.edit) {
  live decision = calls.deciding_on(lab)

  <span class="row-buttons">
    <EditButton what={lab.details.name} on.click={on.edit()}/>
    <DeleteButton what={lab.details.name} on.confirm={await Server.labs.delete(@decision.seen)}/>
  </span>
}
