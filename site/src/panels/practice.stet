// What a practice adds to the panels.
import fields
import icons { Icon }
import extra/data_table
import ../rules/scoring { Score }
import ../state/session
import ../words/numbers { clock, right_of_flock }
import ./work_button { WorkButton }

data Measure { name: Text, practice: Text, original: Text }
Measure is fields.Fields

fn measures(practice: Score, original: Score) -> List<Measure> {
  [
    Measure {
      name: "Right pen",
      practice: right_of_flock(practice),
      original: right_of_flock(original),
    },
    Measure { name: "Wrong pen", practice: "{practice.wrong}", original: "{original.wrong}" },
    Measure {
      name: "Peak stress",
      practice: "{practice.peak_stress}%",
      original: "{original.peak_stress}%",
    },
    Measure { name: "Time", practice: clock(practice.seconds), original: clock(original.seconds) },
  ]
}

pub view Comparison(practice: Score, original: Score) {
  live columns = [
    data_table.column("name", "Result", sortable: false),
    data_table.column("practice", "Practice", sortable: false, numeric: true),
    data_table.column("original", "Original", sortable: false, numeric: true),
  ]
  live table = data_table.table(measures(practice, original), row => row.name, @columns)

  <div class="comparison">
    <data_table.Table table={@table} label="The practice beside the original run" cards={false}/>
  </div>
}

pub view BackToOriginal() {
  if session.is_practice {
    <WorkButton on.press={session.back_to_original()}>
      <Icon name={icons.undo_2}/>"Back to the original run"
    </WorkButton>
  }
}
