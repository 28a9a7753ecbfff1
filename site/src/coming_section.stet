// The work list's look ahead, so that parts can be ordered before their mooring is on deck.
import ../../share/dates
import ../../src/coming_lifts { ComingLift, Need }

pub view ComingSection(lifts: List<ComingLift>) {
  live needs = lifts.flat_map(it => it.needs)

  <section class="coming">
    <hgroup>
      <h2>"Coming lifts"</h2>
      <p>"Overdue or due within 60 days, with the parts that wouldn't do until the lift after"</p>
    </hgroup>
    if lifts.is_empty() {
      <p class="muted">"No lift is coming up."</p>
    } else {
      <div class="columns">
        <div class="stack wide">
          for lift in lifts { <ComingCard lift={lift}/> }
        </div>
        if not @needs.is_empty() { <Totals needs={@needs}/> }
      </div>
    }
  </section>
}

view ComingCard(lift: ComingLift) {
  <article class="card">
    <div class="row">
      <h3><a href="/moorings/{lift.id}">{lift.name}</a></h3>
      <span>{lift.boat}</span>
      <span class="due end {if lift.is_overdue { "warning" } else { "muted" }}">
        "{if lift.is_overdue { "Was due" } else { "Due" }} {dates.spelled(lift.due)}"
      </span>
    </div>
    if lift.needs.is_empty() {
      <p class="muted">"Nothing to order so far."</p>
    } else {
      <p class="muted">
        "{lift.needs.size.with_noun("part", "parts")} would be marked for a next lift on {dates.spelled(lift.lift_after)}."
      </p>
      <ul class="list">
        for need in lift.needs {
          <li><div>"{need.tag} · {need.position}"</div><span>{need.spec.text()}</span></li>
        }
      </ul>
    }
  </article>
}

view Totals(needs: List<Need>) {
  <div class="totals">
    <h3>"For the coming lifts"</h3>
    <p class="muted">"This counts any that are marked already, and takes off no spares."</p>
    <ul class="list">
      for description, count in by_kind_and_size(needs) {
        <li><div>{description}</div><strong>"× {count}"</strong></li>
      }
    </ul>
  </div>
}

fn by_kind_and_size(needs: [Need]) -> Map<Text, Int> {
  var counts = Map<Text, Int>()
  for need in needs.sorted_by(it => (Int(it.spec.kind), it.spec.size.units)) {
    counts.get_or_insert(need.spec.text(), 0) += 1
  }

  counts
}
