// The list of owners.
import fields
import extra/data_table { DataTable }
import ../../src/account
import ../../src/owners
import ./buttons { AddButton }
import ./layout { Shell }
import ./owner_forms { NewOwner }

data OwnerRow { id: Text, name: Text, contact: Text }

OwnerRow is fields.Fields

view OwnersScreen() at "/owners" in Shell {
  live me = await Server.account.me()
  live listed = await Server.owners.cards()
  live rows =
    @listed.map(it => OwnerRow { id: it.id, name: it.details.name, contact: it.details.contact })
  live columns = [data_table.column("name", "Owner"), data_table.column("contact", "Contact")]
  live table = data_table.table(@rows, row => row.id, @columns, default_sort: "name")
  var is_adding = false

  <title>"Owners"</title>
  <header>
    <hgroup>
      <h1>"Owners"</h1><p>"Who holds the rights to each picture, and how to reach them."</p>
    </hgroup>
    if @me.may.has(:manage_rights) {
      <AddButton on.click={@is_adding = true}>"Add an owner"</AddButton>
    }
  </header>
  <DataTable table={@table} label="Owners" empty="No owners are listed yet."/>
  if @is_adding { <NewOwner on.close={@is_adding = false}/> }
}
