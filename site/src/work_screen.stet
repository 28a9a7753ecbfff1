// The work list, which is made to be printed and taken out in the launch.
import icons { Icon }
import time { Date }
import ../../share/dates
import ../../share/wear
import ../../src/coming_lifts
import ../../src/survey { PositionSurvey }
import ../../src/work { Job, Visit }
import ./badges { OnDeckBadge }
import ./coming_section { ComingSection }
import ./layout { Shell }
import ./working { missed_lift }

view WorkScreen() at "/work" in Shell {
  live visits = await Server.work.list()
  live coming = await Server.coming_lifts.list()
  live replacements =
    @visits.flat_map(it => it.jobs).filter(it => it.position.verdict != :unmeasured)

  <title>"Work list"</title>
  <header>
    <hgroup>
      <h1>"Work list"</h1><p>"What has to be done before each next lift, most urgent first"</p>
    </hgroup>
    if not @visits.is_empty() or not @coming.is_empty() {
      <button class="screen-only wide-only" on.click={Window.print()}>
        <Icon name={icons.printer}/>"Print"
      </button>
    }
  </header>
  if @visits.is_empty() {
    <div class="empty">
      <Icon name={icons.circle_check}/>
      <h2>"Nothing to do"</h2>
      <p>"No part is marked, missing or unmeasured, and no lift is overdue or under way."</p>
    </div>
  } else {
    <div class="columns">
      <div class="stack wide">
        for visit in @visits { <VisitCard visit={visit}/> }
      </div>
      if not @replacements.is_empty() { <Supplies jobs={@replacements}/> }
    </div>
  }
  <ComingSection lifts={@coming}/>
}

view VisitCard(visit: Visit) {
  live details = visit.mooring.details
  live today = visit.mooring.today

  <article class="card visit">
    <div class="row">
      <h2><a href="/moorings/{visit.id}">{@details.name}</a></h2>
      <span>{@details.boat}</span>
      if visit.mooring.is_on_deck { <OnDeckBadge/> }
      <span class="muted end">"Lift {dates.spelled(@details.next_lift)}"</span>
    </div>
    <ul>
      for job in visit.jobs { <JobLine job={job} today={@today}/> }
      if visit.mooring.positions.is_empty() {
        <li>
          <div>
            <strong>"List its parts"</strong><small>"Until then, nothing is known about it."</small>
          </div>
        </li>
      }
      if visit.mooring.is_on_deck {
        <li>
          <div>
            <strong>"Sign off its lift"</strong>
            <small>"Its screen lists what's outstanding."</small>
          </div>
        </li>
      } else if @details.next_lift < @today {
        <li>
          <div>
            <strong>"Lift it, or set the date of its next lift"</strong>
            <small class="warning">
              "It was due {dates.from_today(@details.next_lift, @today)}."
            </small>
          </div>
        </li>
      }
    </ul>
  </article>
}

view JobLine(job: Job, today: Date) {
  live position = job.position

  if @position.verdict == :unmeasured and @position.part is some(part) {
    <li>
      <div>
        <strong>"Measure {part.details.tag} · {@position.name}"</strong>
        <small class="warning">{missed_lift(part) else panic("it's not measured")}</small>
      </div>
    </li>
    return
  }

  <li>
    <div>
      <strong>
        if @position.part is some(part) { "Replace {part.details.tag}" } else { "Fill the gap" }
        " · {@position.name}"
      </strong>
      <small class="danger">{reason(@position, today)}</small>
    </div>
    <span class="supply">
      {@position.opening.spec.text()}
      <small class="muted">
        if job.spare is some(spare) {
          "Take {spare.tag} from the store"
        } else {
          "None in the store"
        }
      </small>
    </span>
  </li>
}

fn reason(position: PositionSurvey, today: Date) -> Text {
  part = position.part else return "There's no part there now."
  discard = part.details.spec.discard
  if part.inspections.first_where(it => it.thickness < discard) is some(found) {
    return "It measured {found.text()}, below its {discard} mm."
  }

  if position.verdict == :near_discard {
    thinnest = wear.thinnest_inspection(part.inspections) else panic("it was marked for a reading")
    return "It measured {thinnest.text()}, near its {discard} mm, and has no steady line yet."
  }

  day = part.good_until else panic("a part that won't last has a last day")
  if day < today {
    "It's projected to be below {discard} mm already."
  } else {
    "It's projected to fall below {discard} mm after {dates.spelled(day)}."
  }
}

view Supplies(jobs: List<Job>) {
  live to_order = shortfall(jobs)

  <aside>
    <h2>"To order"</h2>
    <p class="muted">
      "The store has spares for {jobs.count(it => it.spare is not none)} of the {jobs.size.with_noun("job", "jobs")}."
    </p>
    <ul class="list">
      for description, count in @to_order {
        <li><div>{description}</div><strong>"× {count}"</strong></li>
      }
    </ul>
  </aside>
}

// How many parts of each description the store can't supply.
fn shortfall(jobs: [Job]) -> Map<Text, Int> {
  var counts = Map<Text, Int>()
  for job in jobs.filter(it => it.spare is none) {
    counts.get_or_insert(job.position.opening.spec.text(), 0) += 1
  }

  counts
}
