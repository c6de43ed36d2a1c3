// The table that the rota and the schedule share: a row for each day, and a column for each shift.
import fields
import locale
import time { Date }
import extra/data_table
import ../../share/shift { Period, SeatsOnDay, Slot }
import ./calendar_parts { one_page }

// `post` and `holder` draw the two halves of a seat. `today` is marked, if it's given.
pub view SeatTable<Seat: Copy + Owned + fields.Fields>(
  days: List<SeatsOnDay<Seat>>,
  slot_of: fn(Seat) -> Slot,
  label: Str,
  post: view(Seat),
  holder: view(Seat),
  empty: Str = "",
  today: Date? = none,
  ...div,
) {
  live columns = [data_table.column("date", "Date", sortable: false)] + Period.all.map(
    it => data_table.column(it.name, "{it.label}, {it.hours}", cell_class: "seats", has_data: false)
  )
  live table = data_table.table(days, row => "{row.date}", @columns, one_page)

  <data_table.Table table={@table} label={label} empty={empty} class="seat-table in-pane" ...>
    // This draws its own body, since `stet build` refuses a plain `cell` that calls a view
    // parameter.
    view body() {
      <data_table.Rows table={@table}>
        view row(index, shown) {
          <data_table.TableRow table={@table} index={index} row={shown}>
            view cell(row, field) {
              if field == "date" {
                <span class="muted weekday">{locale.date(row.date, :short_weekday)}</span>
                " {row.date.day}"
                if today == row.date { " " <span id="today" class="badge primary">"Today"</span> }
              }
              for seat in row.seats
                  if slot_of(seat).period.name == field
                  key slot_of(seat).post_id {
                <div class="seat">post(seat)<div>holder(seat)</div></div>
              }
            }
          </data_table.TableRow>
        }
      </data_table.Rows>
    }
  </data_table.Table>
}

// Someone in a seat. Their name is a link if there's an `href`, and the children follow it.
pub view SeatedName(name: Str, is_me: Bool, href: Href?, children: view(), ...p) {
  <p class="claimant" class.mine={is_me} ...>
    if href is some(address) { <a href={address}>{name}</a> } else { {name} }
    children()
  </p>
}
