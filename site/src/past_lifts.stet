// A mooring's signed-off lifts, each as it stood just after its sign-off.
import extra/data_table
import ../../share/dates
import ../../share/schedule { LiftInterval }
import ../../src/lift_records { LiftRecord, RecordRow }
import ./badges { VerdictBadge }

const columns = [
  data_table.column("position", "Position", sortable: false),
  data_table.column("tag", "Part", sortable: false),
  data_table.column("inspection", "Latest inspection", sortable: false),
  data_table.column("verdict", "Verdict", sortable: false, cell_class: "card-top"),
]

pub view PastLifts(records: List<LiftRecord>, interval: LiftInterval) {
  <section>
    <header>
      <h2>"Signed-off lifts"</h2>
      <span class="muted">"Lift interval: {interval.with_noun("month", "months")}"</span>
    </header>
    if records.is_empty() { <p class="muted">"No lift has been signed off yet."</p> }
    for i, record in records { <PastLift lift={record} is_newest={i == 0}/> }
  </section>
}

view PastLift(lift: LiftRecord, is_newest: Bool) {
  <details class="past-lift" open={is_newest}>
    <summary>"Signed off by {lift.signed_by} on {dates.spelled(lift.signed_on)}"</summary>
    <p>
      "Raised by {lift.raised_by} on {dates.spelled(lift.raised_on)}, to be lifted next on {dates.spelled(lift.next_lift)}."
    </p>
    if lift.reason is some(reason) { <p class="alert warning">"Reason: {reason}"</p> }
    <PartTable rows={lift.rows}/>
  </details>
}

view PartTable(rows: List<RecordRow>) {
  live table = data_table.table(rows, it => "{it.rank}", columns)

  <data_table.Table table={@table} label="Parts at sign-off" empty="It had no positions.">
    view cell(row, field) {
      match (field, row.verdict) {
        ("verdict", some(verdict)) => <VerdictBadge verdict={verdict}/>
        ("verdict", none) => <span class="badge danger">"Missing"</span>
        ("tag", _) => "{row.tag else "–"}"
        ("inspection", _) => "{row.inspection else "–"}"
        else => "{row.position}"
      }
    }
  </data_table.Table>
  if @table.page_count > 1 { <data_table.Footer table={@table}/> }
}
