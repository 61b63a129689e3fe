// A market's sales in each finished week, as columns and as figures.
import fields
import extra/data_table { Query }
import ./rules/accounts { Week }

data Figure { week: Int, sales: Int, painted: Text }
Figure is fields.Fields

fn describe(week: Week) -> Text {
  sales = "Week {week.number}: {week.sales.with_noun("sale", "sales")}"
  if week.is_painted { "{sales}, painted" } else { sales }
}

// Up to this many columns have room for their figures.
const roomy = 13

view Columns(weeks: List<Week>) {
  live highest = weeks.max_by(week => week.sales)

  <ol class="chart" class.roomy={weeks.size <= roomy} aria-hidden="true">
    for week in weeks key week.number {
      <li
        class.painted={week.is_painted}
        class.highest={@highest == week}
        data-tip={describe(week)}
      >
        <span class="column" style.height="{100 * week.sales / max(@highest?.sales else 0, 1)}%">
          <b>"{week.sales}"</b>
        </span>
        <small>"{week.number}"</small>
      </li>
    }
  </ol>
}

view Figures(weeks: List<Week>) {
  live columns = [
    data_table.column("week", "Week", sortable: false),
    data_table.column("sales", "Sales", sortable: false),
    data_table.column("painted", "Painted", sortable: false),
  ]
  live sheet = data_table.table(
    weeks.map(week => {
      Figure {
        week: week.number,
        sales: week.sales,
        painted: if week.is_painted { "yes" } else { "" },
      }
    }),
    figure => "{figure.week}",
    @columns,
    Query { page_size: weeks.size },
  )

  <details>
    <summary>"The figures"</summary>
    <data_table.Table table={@sheet} label="Sales by week" cards={false}/>
  </details>
}

pub view Chart(weeks: List<Week>, lacks_earlier_weeks: Bool) {
  <h3>"Sales by week"</h3>
  if lacks_earlier_weeks { <p>"Earlier weeks are not recorded."</p> }
  if not weeks.is_empty() {
    <Columns weeks={weeks}/>
    if weeks.any(week => week.is_painted) { <p class="legend">"Weeks in which you painted"</p> }
    <Figures weeks={weeks}/>
  }
}
