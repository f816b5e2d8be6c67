// The two populations' books, and a chart of their recent past.
import fields
import extra/data_table
import ../rules/mind { Taste }
import ../survey/survey { Headcount }
import ./chart
import ./game

data Entry { label: Text, bitter: Int, tasty: Int }
Entry is fields.Fields

const columns = [
  data_table.column("label", "So far", sortable: false, width: 150),
  data_table.column(
    "bitter",
    "Bitter",
    sortable: false,
    width: 80,
    numeric: true,
    cell_class: "bitter",
  ),
  data_table.column(
    "tasty",
    "Tasty",
    sortable: false,
    width: 80,
    numeric: true,
    cell_class: "tasty",
  ),
]

// The last entry is a count of the living, and isn't worked out from the others.
fn entries() -> List<Entry> {
  population = game.valley.population
  (bitter, tasty) = (population.ledger(:bitter), population.ledger(:tasty))
  [
    Entry { label: "Released", bitter: bitter.released, tasty: tasty.released },
    Entry { label: "+ Born", bitter: bitter.born, tasty: tasty.born },
    Entry { label: "− Killed by birds", bitter: bitter.killed, tasty: tasty.killed },
    Entry { label: "− Died of age", bitter: bitter.died_old, tasty: tasty.died_old },
    Entry { label: "= Alive", bitter: population.alive(:bitter), tasty: population.alive(:tasty) },
  ]
}

pub view Census() {
  live table = data_table.table(entries(), entry => entry.label, columns, is_paged: false)
  live history = game.survey.history

  <svg
    class="history"
    viewBox="0 0 300 70"
    role="img"
    aria-label="The two populations over the last thirty days"
  >
    for taste in Taste.all {
      <path class={taste.name} d={area_under(@history, taste)}/>
    }
  </svg>
  <data_table.Table table={@table} label="Census" cards={false}/>
}

// Both tastes are drawn to one scale.
fn area_under(history: [Headcount], taste: Taste) -> Text {
  peak = history.map(count => max(count.bitter, count.tasty)).max() else 0
  chart.area_under(
    history.map(count => if taste == :bitter { count.bitter } else { count.tasty }),
    peak,
  )
}

expect area_under([Headcount { bitter: 127, tasty: 0 }, Headcount { bitter: 9, tasty: 64 }], :tasty)
  == "M-9 80V69.0L0 69.0L300 37.0H309V80Z"
