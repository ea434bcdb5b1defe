// The notebook's weighings as a table, with the latest visit first. It has all that's in the dots'
// tooltips, which the keyboard can't reach, and says whom each visit moved.
import fields
import extra/data_table { column }
import ../rules/calendar
import ../rules/names { Name }
import ../rules/notebook { Visit }
import ../rules/placing { Spot }
import ../rules/reading { Reading }

data Row { at: calendar.Tick, index: Int }
Row is fields.Fields

pub view Records(visits: [Visit]) {
  live rows = List.filled_by(visits.size, index => Row { at: visits[index].at, index })
  live columns = [column("at", "Day", width: 64)] + Name.all.map(
    name => column(
      name.name,
      name.label,
      sortable: false,
      width: 64,
      numeric: true,
      has_data: false,
    )
  )
  live table =
    data_table.table(@rows, row => "{row.at}", @columns, default_sort: "-at", is_paged: false)

  <data_table.Table
    class="records"
    table={@table}
    label="Weights at each visit"
    empty="No weights until you rope down."
    cards={false}
  >
    view cell(row, field) {
      if Name.from_name(field) is some(name) {
        <Figures found={reading.of_visit(visits[row.index], name)}/>
        for spot in Spot.all {
          if visits[row.index].placing.chick_for(spot) == name {
            " " <mark class={spot.name}>"{name.label} {spot.label}"</mark>
          }
        }
      } else {
        "{calendar.day_of(row.at)}"
      }
    }
  </data_table.Table>
  <p class="muted">
    "Each percentage is of the usual weight for the chick's age. At a visit with no tag, you moved nobody."
  </p>
}

view Figures(found: Reading) {
  "{found.grams} g "
  <small class="muted">"{found.condition}% "</small>
  <small class="muted">"noise {found.noise}"</small>
}
