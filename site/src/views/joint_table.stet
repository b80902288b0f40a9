// Every joint, with its one classification.
import fields
import extra/data_table
import ../drawing/wording { angle_text }
import ../rules/contour { Verdict }
import ../rules/survey { PlacedJoint }
import ../state/commands
import ../state/desk
import ../state/loupe
import ./marks { JointIcon }

// The table sorts by `angle`, and shows `shown_angle`.
data JointRow { number: Int, verdict: Verdict, angle: Int, shown_angle: Text, set_by: Text }
pub JointRow is fields.Fields

fn row_of(found: PlacedJoint) -> JointRow {
  JointRow {
    number: found.joint.number,
    verdict: found.joint.verdict,
    angle: found.joint.angle(),
    shown_angle: angle_text(found.joint),
    set_by: if found.node.call is none { "Shape" } else { "You" },
  }
}

pub view JointTable() {
  live columns = [
    data_table.column("number", "Joint", width: 68),
    data_table.column("verdict", "Class", width: 124),
    data_table.column("angle", "Break", width: 80, numeric: true),
    data_table.column("set_by", "Set by", width: 80),
  ]
  live table =
    data_table.table(desk.joints.map(row_of), row => "{row.number}", @columns, is_paged: false)

  <data_table.Table
    table={@table}
    label="Every joint"
    empty="This outline has no joints."
    cards={false}
    class="joint-table"
  >
    view cell(row, field) {
      match field {
        "number" => <button
          class="plain row-link"
          aria-label="Joint {row.number}"
          aria-current={if loupe.joint?.joint.number == row.number { "true" } else { none }}
          on.click={commands.show(loupe.place_of_joint(row.number))}
        >
          "{row.number}"
        </button>
        "verdict" => <span><JointIcon verdict={row.verdict}/>" {row.verdict.word}"</span>
        "angle" => "{row.shown_angle}"
        else => "{row.set_by}"
      }
    }
  </data_table.Table>
}
