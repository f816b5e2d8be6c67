// The two populations' books, and a chart of their recent past.
import fields
import extra/data_table
import ../rules/mind { Taste }
import ../survey/survey { Headcount }
import ./game

data Entry { label: Text, bitter: Int, tasty: Int }
Entry is fields.Fields

const columns = [
  data_table.column("label", "So far", sortable: false, width: 150),
  data_table.column(
    "bitter",
    "Bitter",
    sortable: false,
    width: 80,
    numeric: true,
    cell_class: "bitter",
  ),
  data_table.column(
    "tasty",
    "Tasty",
    sortable: false,
    width: 80,
    numeric: true,
    cell_class: "tasty",
  ),
]

// The last entry is a count of the living, and isn't worked out from the others.
fn entries() -> List<Entry> {
  population = game.valley.population
  (bitter, tasty) = (population.ledger(:bitter), population.ledger(:tasty))
  [
    Entry { label: "Released", bitter: bitter.released, tasty: tasty.released },
    Entry { label: "+ Born", bitter: bitter.born, tasty: tasty.born },
    Entry { label: "− Killed by birds", bitter: bitter.killed, tasty: tasty.killed },
    Entry { label: "− Died of age", bitter: bitter.died_old, tasty: tasty.died_old },
    Entry { label: "= Alive", bitter: population.alive(:bitter), tasty: population.alive(:tasty) },
  ]
}

pub view Census() {
  live table = data_table.table(entries(), entry => entry.label, columns, is_paged: false)
  live history = game.survey.history

  <svg
    class="history"
    viewBox="0 0 300 70"
    role="img"
    aria-label="The two populations over the last thirty days"
  >
    for taste in Taste.all {
      <path class={taste.name} d={area_under(@history, taste)}/>
    }
  </svg>
  <data_table.Table table={@table} label="Census" cards={false}/>
}

// The path closes outside the chart, so that only its top edge is outlined.
fn area_under(history: [Headcount], taste: Taste) -> Text {
  peak = history.map(count => max(count.bitter, count.tasty)).max() else 0
  var path = "M-9 80"
  for index, count in history {
    y = 69.0 - F64(if taste == :bitter { count.bitter } else { count.tasty }) * 64.0 / F64(peak + 1)
    if index == 0 { path.add("V{y.to_fixed(1)}") }
    path.add("L{index * 300 / max(history.size - 1, 1)} {y.to_fixed(1)}")
  }

  path + "H309V80Z"
}

expect area_under([Headcount { bitter: 127, tasty: 0 }, Headcount { bitter: 9, tasty: 64 }], :tasty)
  == "M-9 80V69.0L0 69.0L300 37.0H309V80Z"
