// The best runs of the current job.
import fields
import extra/data_table
import ../rules/scoring { Score }
import ../state/logbook
import ../state/session
import ../words/numbers { clock, right_of_flock }

const best_shown = 5

data Standing { place: Text, stress: Text, right: Text, time: Text, is_calm: Bool, is_latest: Bool }
Standing is fields.Fields

// The run that has just finished is always listed, however far down it came.
fn standings(scores: [Score], latest_place: Int?) -> List<Standing> {
  shown = List
    .filled_by(scores.size, index => index)
    .filter(index => index < best_shown or latest_place == index + 1)
  shown.map(index => {
    score = scores[index]
    Standing {
      place: "{index + 1}",
      stress: "{score.peak_stress}%",
      right: right_of_flock(score),
      time: clock(score.seconds),
      is_calm: score.is_calm(),
      is_latest: latest_place == index + 1,
    }
  })
}

pub view Standings() {
  // The order is the ranking, so it can't be sorted any other way.
  live columns = [
    data_table.column("place", "Place", sortable: false),
    data_table.column("stress", "Peak stress", sortable: false),
    data_table.column("right", "Right pen", sortable: false),
    data_table.column("time", "Time", sortable: false, numeric: true),
  ]
  live rows = standings(logbook.standings(session.job), session.place)
  live table = data_table.table(@rows, row => row.place, @columns)

  <section class="panel standings">
    <h2>"Logbook: {session.job.title}"</h2>
    <p class="muted">
      "Calm runs come first, then the most in the right pen, and only then the quickest."
    </p>
    if logbook.is_damaged {
      <p class="alert warning">"Some saved runs couldn’t be read."</p>
    }
    <data_table.Table
      table={@table}
      label="Best runs"
      empty="Sort some sheep, and your run will be entered here."
      cards={false}
    >
      view cell(row, field) {
        {@table.cell_text(row, field)}
        if field == "place" and row.is_latest { " " <span class="badge primary">"This run"</span> }
        if field == "stress" and not row.is_calm { " " <span class="badge danger">"Over"</span> }
      }
    </data_table.Table>
  </section>
}
