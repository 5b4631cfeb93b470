// The facility manager's list of labs.
import icons { Icon }
import extra/data_table
import ./layout { Shell }
import ./parts { Field, FormButtons, FormDialog }
import ../../src/labs

view LabsScreen() at "/labs" in Shell {
  live labs = await Server.labs.list()
  live columns = [
    data_table.column("details.name", "Lab"),
    data_table.column("details.account_code", "Account"),
  ]
  live table = data_table.table(@labs, lab => lab.id, @columns, is_paged: false)
  var is_adding = false

  <title>"Labs"</title>
  <header>
    <hgroup><h1>"Labs"</h1><p>"Everyone who shares the helium bill."</p></hgroup>
    <button class="primary" on.click={@is_adding = true}>
      <Icon name={icons.plus}/>"Add a lab"
    </button>
  </header>
  <data_table.Table table={@table} label="Labs" empty="There are no labs yet."/>
  if @is_adding { <NewLabDialog on.close={@is_adding = false}/> }
}

view NewLabDialog(on.close) {
  <FormDialog title="New lab" on.close={on.close()}>
    <form
      on.submit={
        _ = await Server.labs.add(form)
        on.close()
      }
    >
      <Field label="Name" name="name" required/>
      <Field label="Account code" name="account_code"/>
      <FormButtons submit="Add lab" on.cancel={on.close()}/>
    </form>
  </FormDialog>
}
