// One mooring, drawn from the buoy down, with the wear on each of its parts.
import icons { Icon }
import ../../share/dates
import ../../share/wear { Verdict }
import ../../src/account
import ../../src/lift_records
import ../../src/lifts
import ../../src/logbook
import ../../src/moorings
import ../../src/survey { MooringSurvey }
import ./badges { ConditionBadge }
import ./gear_drawing { Buoy, Sinker }
import ./layout { Shell }
import ./lift_panel { LiftPanel, RaiseButton }
import ./logbook_screen { History }
import ./mooring_forms { EditMooringDialog }
import ./part_forms { ListPartDialog }
import ./past_lifts { PastLifts }
import ./position_forms { ReorderDialog }
import ./position_row { PositionRow }

type Errand = idle | change | list_parts | reorder

view MooringScreen(id: Text) at "/moorings/{id}" in Shell {
  live me = await Server.account.me()
  live mooring = await Server.moorings.one(id)
  live under_way = await Server.lifts.under_way(id)
  live past_lifts = await Server.lift_records.list(id)
  live history = await Server.logbook.lines(id, none)
  live details = @mooring.details
  var errand = Errand.idle

  <title>"Mooring {@details.name}"</title>
  <header>
    <hgroup>
      <h1>
        "Mooring {@details.name} "
        <ConditionBadge condition={@mooring.condition} is_on_deck={@mooring.is_on_deck}/>
      </h1>
      <p>{[@details.boat, @details.note].filter(it => not it.is_blank()).join(" · ")}</p>
    </hgroup>
    <div class="row">
      if @me.is_harbormaster {
        <button on.click={@errand = :change}>
          <Icon name={icons.calendar}/>"Edit or set lift"
        </button>
      }
      <RaiseButton mooring={@mooring}/>
      if @mooring.positions.any(it => it.part is not none) {
        <a class="button primary" href="/moorings/{id}/inspect">
          <Icon name={icons.ruler}/>"Enter readings"
        </a>
      }
    </div>
  </header>
  if @details.next_lift <= @mooring.today {
    <p class="alert warning">
      if @details.next_lift == @mooring.today {
        "The lift is due today. "
      } else {
        "The date of the lift has passed. "
      }
      if @mooring.is_on_deck { "Until " } else { "Until it's raised, or " }
      "the harbormaster sets the next one, these parts are only projected as far as today."
    </p>
  }
  <Summary mooring={@mooring}/>
  if @under_way is some(lift) {
    <LiftPanel key={lift.id} mooring_id={id} lift={lift} is_harbormaster={@me.is_harbormaster}/>
  }
  <section>
    <header>
      <h2>"From the buoy down"</h2>
      <div class="row">
        if @mooring.positions.size > 1 {
          <button class="ghost" on.click={@errand = :reorder}>
            <Icon name={icons.arrow_up_down}/>"Reorder"
          </button>
        }
        if @me.is_harbormaster {
          <button on.click={@errand = :list_parts}><Icon name={icons.plus}/>"List parts"</button>
        }
      </div>
    </header>
    <PartString mooring={@mooring} is_harbormaster={@me.is_harbormaster}/>
  </section>
  <PastLifts records={@past_lifts} interval={@details.interval}/>
  <History lines={@history} about={id}/>
  match @errand {
    :idle => {}
    :reorder => <ReorderDialog key={id} mooring={@mooring} on.close={@errand = :idle}/>
    :change => <EditMooringDialog mooring={@mooring} on.close={@errand = :idle}/>
    :list_parts => <ListPartDialog mooring={@mooring} on.close={@errand = :idle}/>
  }
}

view Summary(mooring: MooringSurvey) {
  live verdicts = mooring.positions.filter_map(it => it.verdict)
  live marked = @verdicts.count(it => it.is_marked())

  <dl class="stats">
    <div>
      <dt>"Next lift"</dt>
      <dd>{dates.spelled(mooring.details.next_lift)}</dd>
      <dd>{dates.from_today(mooring.details.next_lift, mooring.today)}</dd>
    </div>
    <div>
      <dt>"To replace"</dt>
      <dd class.danger={@marked > 0}>{@marked}</dd>
      <dd>"of {@verdicts.size.with_noun("part", "parts")}"</dd>
    </div>
    <div>
      (limit, reason) = good_until(mooring)
      <dt>"Good until"</dt>
      <dd>{limit}</dd>
      <dd>{reason}</dd>
    </div>
  </dl>
}

// How long the mooring's weakest part will last, and which that is.
fn good_until(mooring: MooringSurvey) -> (Text, Text) {
  if mooring.positions.first_where(it => it.verdict == :worn_out)?.part is some(part) {
    return ("Unsafe now", "{part.details.tag} is worn out")
  }

  if mooring.positions.any(it => it.part is none) { return ("Unknown", "a part is missing") }

  near_discard = mooring.positions.first_where(it => it.verdict == :near_discard)?.part?.details.tag
  warning = near_discard.map(it => "{it} is near discard")
  parts = mooring.positions.filter_map(it => it.part)
  limits = parts.filter_map(part => (try part.good_until, Text(part.details.tag)))
  (day, tag) =
    limits.min_by(it => it.0) else return ("Unknown", warning else "no wear has been measured yet")
  if day < mooring.today {
    return ("Unsafe now", "{tag} was good until {dates.spelled(day)}")
  }

  var reason = "set by {tag}"
  for (verdict, words) in [(Verdict.unmeasured, "not measured"), (:unprojected, "not projected")] {
    count = mooring.positions.count(it => it.verdict == verdict)
    if count > 0 { reason += ", with {count} {words}" }
  }

  if warning is some(words) { reason += ", but {words}" }
  (dates.spelled(day), reason)
}

view PartString(mooring: MooringSurvey, is_harbormaster: Bool) {
  if mooring.positions.is_empty() {
    <p class="empty">"The harbormaster hasn't listed this mooring's parts yet."</p>
  } else {
    <div>
      <Buoy/>
      <ol class="string">
        for position in mooring.positions {
          <PositionRow
            position={position}
            next_lift={mooring.details.next_lift}
            today={mooring.today}
            is_harbormaster={is_harbormaster}
          />
        }
      </ol>
      <Sinker/>
    </div>
  }
}
