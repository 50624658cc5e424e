// A day's log as a table, which can be searched and sorted.
import fields
import locale
import extra/data_table
import ../../src/history { Ending, Entry }
import ./times

data Row {
  ticket: Int,
  at: Moment,
  slug: Text,
  reporter: Text,
  newscast: Text,
  booked: Int,
  took: Int?,
  outcome: Text,
  is_late: Bool,
}

Row is fields.Fields

pub view LogTable(entries: List<Entry>) {
  live columns = [
    data_table.column("slug", "Story"),
    data_table.column("reporter", "Reporter", filter: true),
    data_table.column("newscast", "Newscast", filter: true),
    data_table.column("booked", "Booked (min)", numeric: true),
    data_table.column("took", "Took (min)", numeric: true),
    data_table.column("outcome", "Outcome"),
    data_table.column("at", "Time", searchable: false),
  ]
  live table = data_table.table(entries.map(row_for), row => "{row.ticket}", @columns)

  <data_table.DataTable table={@table} label="Log">
    view cell(row, field) {
      match field {
        "at" => <time>{locale.moment_time(row.at)}</time>
        "outcome" => {
          <span
            class="badge"
            class.danger={row.is_late}
            class.success={row.took is not none and not row.is_late}
          >
            {row.outcome}
          </span>
        }
        else => "{@table.cell_text(row, field)}"
      }
    }
  </data_table.DataTable>
}

fn row_for(entry: Entry) -> Row {
  Row {
    ticket: entry.ticket,
    at: entry.at,
    slug: entry.slug,
    reporter: entry.reporter,
    newscast: entry.newscast,
    booked: entry.minutes_booked,
    took: entry.minutes_taken,
    outcome: describe(entry.ending),
    is_late: entry.ending is :missed_air(_),
  }
}

fn describe(ending: Ending) -> Text {
  match ending {
    :made_air => "Made air"
    :missed_air(minutes) => "{times.length(minutes)} late"
    :moved(to) => "Moved to {to}"
    :dropped(by) => "Dropped by {by}"
  }
}
