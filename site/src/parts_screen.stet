// Every part, and where it is now.
import fields
import icons { Icon }
import extra/data_table { column }
import ../../src/account
import ../../src/parts { ListedPart }
import ../../src/records { Kind }
import ./forms { Field, FormButtons, FormDialog }
import ./labels { whereabouts }
import ./layout { Shell }
import ./part_addresses { part_href }

data PartRow { serial: Text, kind: Text, description: Text, holder: Text, position: Text }

PartRow is fields.Fields

fn PartRow.new(part: ListedPart) -> PartRow {
  PartRow {
    serial: part.serial,
    kind: part.details.kind.label,
    description: part.details.description,
    holder: part.location?.robot else whereabouts(part),
    position: part.location?.position else "",
  }
}

view PartsScreen() at "/parts" in Shell {
  live me = await Server.account.me()
  live all_parts = await Server.parts.list()
  live rows = @all_parts.map(part => PartRow(part))
  live columns = [
    column("serial", "Serial number", cell_class: "wrap name"),
    column("kind", "Kind", filter: true),
    column("holder", "Where", filter: true, cell_class: "wrap name"),
    column("position", "Position", cell_class: "wrap name"),
    column("description", "Description", cell_class: "wrap"),
  ]
  live table = data_table.table(@rows, row => row.serial, @columns, default_sort: "serial")
  var is_adding = false

  <title>"Parts"</title>
  <header>
    <hgroup>
      <h1>"Parts"</h1><p>"Where each part is now. Open one to see where it has been."</p>
    </hgroup>
    if @me.may_record {
      <button class="primary" on.click={@is_adding = true}>
        <Icon name={icons.plus}/>"Add a spare"
      </button>
    }
  </header>
  <data_table.DataTable
    table={@table}
    label="All parts"
    empty="Parts are listed here once they're fitted, or added as spares."
  >
    view cell(row, field) {
      match field {
        "serial" => <a class="row-link serial" href={part_href(row.serial)}>{row.serial}</a>
        else => "{@table.cell_text(row, field)}"
      }
    }
  </data_table.DataTable>
  if @is_adding { <SpareDialog on.close={@is_adding = false}/> }
}

view SpareDialog(on.close) {
  <FormDialog title="New spare part" on.close={on.close()}>
    <form
      on.submit={
        await Server.parts.add(form)
        on.close()
      }
    >
      <Field label="Its serial number" name="serial" required autocomplete="off" autofocus/>
      <label>
        "Kind of part"
        <select name="kind">
          for kind in Kind.all key kind { <option value={kind.name}>{kind.label}</option> }
        </select>
      </label>
      <Field label="Its description" name="description" placeholder="Such as its maker and model"/>
      <FormButtons accept="Add" on.cancel={on.close()}/>
    </form>
  </FormDialog>
}
