// The balance as a table, for anyone who wants to check it, or can't see the chart.
import fields
import time { Date }
import extra/data_table
import ../rules/canal { Hundredths }
import ../rules/timeline { Timeline }
import ../wall_clock { date_after }
import ../words { inches }

pub data Entry {
  day: Text,
  rain: Hundredths,
  canal: Hundredths,
  spilled: Hundredths,
  used: Hundredths,
  reserve: Hundredths,
  is_dry: Bool,
}

pub Entry is fields.Fields

fn entries(shown: Timeline, today: Date) -> List<Entry> {
  List.filled_by(shown.likely.size, index => {
    day = shown.likely[index]
    Entry {
      day: words.day(date_after(today, index - shown.today)),
      rain: inches(day.rain),
      canal: inches(day.canal),
      spilled: inches(day.spilled),
      used: inches(day.used),
      reserve: inches(day.evening),
      is_dry: shown.is_dry(index),
    }
  })
}

fn column(field: Str, label: Str) -> data_table.Column {
  data_table.column(field, label, sortable: false, numeric: field != "day")
}

pub view Ledger(shown: Timeline, today: Date) {
  live columns = [
    column("day", "Day"), column("rain", "Rain"), column("canal", "Canal"),
    column("spilled", "Lost"), column("used", "Used"), column("reserve", "Reserve"),
  ]
  live table = data_table.table(
    entries(shown, today),
    entry => entry.day,
    @columns,
    data_table.Query { page_size: shown.likely.size },
  )

  <details class="ledger">
    <summary>"See the balance, day by day"</summary>
    <p class="muted">
      "All figures are in inches. Water is lost when the soil is too full to hold it."
    </p>
    <data_table.Table table={@table} label="Daily moisture balance" cards={false}>
      view cell(entry, field) {
        text = @table.cell_text(entry, field)
        <span class.nothing={text == "0.00"}>{text}</span>
        if field == "day" and entry.day == words.day(today) {
          " " <span class="badge">"Today"</span>
        }
        if field == "day" and entry.is_dry { " " <span class="badge warning">"Dry"</span> }
      }
    </data_table.Table>
  </details>
}
