// The notebook's weighings as a table, with the latest visit first.
import fields
import extra/data_table { column }
import ../rules/calendar
import ../rules/names { Name }
import ../rules/notebook { Visit }
import ../rules/reading

data Row { at: calendar.Tick, morwen: Int, jago: Int, tegen: Int, pip: Int }
Row is fields.Fields

fn row_of(visit: Visit) -> Row {
  grams = Name.all.map(name => reading.of_visit(visit, name).grams)
  Row { at: visit.at, morwen: grams[0], jago: grams[1], tegen: grams[2], pip: grams[3] }
}

pub view Records(visits: [Visit]) {
  live rows = visits.map(row_of)
  live columns = [column("at", "Day", width: 64)]
    + Name.all.map(name => column(name.name, name.label, sortable: false, width: 64))
  live table =
    data_table.table(@rows, row => "{row.at}", @columns, default_sort: "-at", is_paged: false)

  <data_table.Table
    class="records"
    table={@table}
    label="Weights at each visit"
    empty="No weights until you rope down."
    cards={false}
  >
    view cell(row, field) {
      if field == "at" { "{calendar.day_of(row.at)}" } else { "{@table.cell_text(row, field)} g" }
    }
  </data_table.Table>
}
