// The first screen shows which moorings need work.
import icons { Icon }
import time { Date }
import extra/data_table
import ../../share/dates
import ../../share/wear { Verdict }
import ../../src/account
import ../../src/overview { Harbor, MooringRow }
import ./badges { ConditionBadge }
import ./layout { Shell }
import ./mooring_forms { AddMooringDialog }

const days_to_be_soon = 30

view HarborScreen() at "/" in Shell {
  live me = await Server.account.me()
  live harbor = await Server.overview.harbor()
  var is_adding = false

  <title>"Moorings"</title>
  <header>
    <hgroup><h1>"Moorings"</h1><p>"As they stand on {dates.spelled(@harbor.today)}"</p></hgroup>
    if @me.is_harbormaster {
      <button class="primary" on.click={@is_adding = true}>
        <Icon name={icons.plus}/>"Add a mooring"
      </button>
    }
  </header>
  if @harbor.moorings.is_empty() {
    <div class="empty">
      <Icon name={icons.anchor}/>
      <h2>"No moorings yet"</h2>
      <p>
        if @me.is_harbormaster {
          "Add one, list its chains and shackles, and invite the crew to measure them."
        } else {
          "They'll be here once the harbormaster has listed them."
        }
      </p>
    </div>
  } else {
    <Totals harbor={@harbor}/>
    <MooringTable harbor={@harbor}/>
  }
  if @is_adding { <AddMooringDialog on.close={@is_adding = false}/> }
}

view Totals(harbor: Harbor) {
  live verdicts = harbor.moorings.flat_map(it => it.verdicts)
  live days_to_lifts = harbor.moorings.map(it => time.days_between(harbor.today, it.next_lift))

  <dl class="stats">
    needing_work = harbor.moorings.count(it => it.condition.needs_work)
    <div>
      <dt>"Need work"</dt>
      <dd class.danger={needing_work > 0}>{needing_work}</dd>
      <dd>"of {harbor.moorings.size.with_noun("mooring", "moorings")}"</dd>
    </div>
    <div>
      <dt>"Parts to replace"</dt>
      <dd>{@verdicts.count(it => it?.is_marked() == true)}</dd>
      <dd>"{@verdicts.count(it => it == :worn_out)} already worn out"</dd>
    </div>
    <div>
      <dt>"Lifts overdue"</dt>
      <dd>{@days_to_lifts.count(days => days < 0)}</dd>
      <dd>
        "{@days_to_lifts.count(days => 0 <= days <= days_to_be_soon)} due within {days_to_be_soon} days"
      </dd>
    </div>
    <div>
      <dt>"Sound"</dt>
      <dd>{harbor.moorings.count(it => it.condition is :sound)}</dd>
      <dd>"{harbor.moorings.count(it => it.condition is :unprojected)} can't be projected yet"</dd>
    </div>
  </dl>
}

view MooringTable(harbor: Harbor) {
  live columns = [
    data_table.column("name", "Mooring", also_shows: ["boat"]),
    data_table.column(
      "condition",
      "Condition",
      options: badges.condition_options(),
      cell_class: "card-top",
    ),
    data_table.column("string", "Parts", has_data: false),
    data_table.column("next_lift", "Next lift"),
  ]
  live table =
    data_table.table(harbor.moorings, it => it.id, @columns, default_sort: "condition,next_lift")

  <data_table.DataTable table={@table} label="Moorings">
    view cell(mooring, field) {
      match field {
        "name" => <span>
          <a class="row-link" href="/moorings/{mooring.id}"><strong>{mooring.name}</strong></a>
          <span class="muted boat">{mooring.boat}</span>
        </span>
        "condition" => <span>
          <ConditionBadge condition={mooring.condition} is_on_deck={mooring.is_on_deck}/>
        </span>
        "string" => <Links verdicts={mooring.verdicts}/>
        else => <Lift day={mooring.next_lift} today={harbor.today}/>
      }
    }
  </data_table.DataTable>
}

view Lift(day: Date, today: Date) {
  <span>
    "{dates.spelled(day)} "
    <small class={if day < today { "warning" } else { "muted" }}>
      {dates.from_today(day, today)}
    </small>
  </span>
}

// A little chain, with a link for each position in the color of its verdict.
view Links(verdicts: List<Verdict?>) {
  <span class="row string">
    <span class="links" aria-hidden="true">
      for i, verdict in verdicts key i {
        <span class={if verdict is some(it) { badges.tone(it) } else { "gap" }}></span>
      }
    </span>
    <small class="muted">{troubles(verdicts)}</small>
  </span>
}

fn troubles(verdicts: [Verdict?]) -> Text {
  if verdicts.is_empty() { return "None listed" }
  counts = [
    (verdicts.count(it => it?.is_marked() == true), "to replace"),
    (verdicts.count(it => it is none), "missing"),
    (verdicts.count(it => it == :unmeasured), "not measured"),
    (verdicts.count(it => it == :unprojected), "not projected"),
  ]
  found = counts.filter(((count, _)) => count > 0).map(((count, words)) => "{count} {words}")
  if found.is_empty() { "{verdicts.size} sound" } else { found.join(", ") }
}
