// The final count of each pen.
import fields
import extra/data_table
import ../rules/plan { Pen }
import ../rules/yards { Animal, count_in, counts_add_up }

data PenCount { pen: Text, ewes: Int, lambs: Int }
PenCount is fields.Fields

fn count_pens(animals: [Animal]) -> List<PenCount> {
  claim result.sum(row => row.ewes) == animals.count(it => it.kind == :ewe)
  claim result.sum(row => row.lambs) == animals.count(it => it.kind == :lamb)

  ewes = animals.filter(it => it.kind == :ewe)
  lambs = animals.filter(it => it.kind == :lamb)
  proof counts_add_up(ewes)
  proof counts_add_up(lambs)
  Pen.all.map(pen => PenCount {
    pen: pen.title,
    ewes: count_in(ewes, pen),
    lambs: count_in(lambs, pen),
  })
}

pub view Tally(animals: List<Animal>) {
  live columns = [
    data_table.column("pen", "Pen", sortable: false),
    data_table.column("ewes", "Ewes", sortable: false, numeric: true),
    data_table.column("lambs", "Lambs", sortable: false, numeric: true),
  ]
  live table = data_table.table(count_pens(animals), row => row.pen, @columns)

  <section class="panel tally">
    <h2>"Where they ended up"</h2>
    <data_table.Table table={@table} label="Final count" cards={false}/>
  </section>
}
