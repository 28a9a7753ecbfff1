// Shows how a part's projection was worked out, so that anyone can check it.
import time { Date }
import ../../share/afloat
import ../../share/dates
import ../../share/part_survey { PartSurvey }
import ../../share/wear { Basis, Measurement }

// Over a shorter time than this, a tenth of a millimeter's error makes a large difference.
const days_for_a_fair_rate = 30

pub view Working(part: PartSurvey, today: Date, next_lift: Date?) {
  live discard = part.details.spec.discard
  live too_thin = part.inspections.first_where(it => it.thickness < @discard)

  if @too_thin is some(found) {
    <p class="alert danger">
      "It measured {found.text()}, which is below its discard thickness. If that reading is wrong, strike it out."
    </p>
  }

  if missed_lift(part) is some(reason) { <p class="alert warning">{reason}</p> }

  line = wear.projection(part.inspections, part.stays, @discard)

  if doubt(part.inspections) is some(reason) { <p class="alert warning">{reason}</p> }
  if line is some(trend) { <p class="basis">{introduction(trend.basis)}</p> }
  <dl class="working">
    if line is some(trend) {
      is_steady = trend.basis is :steady
      <Step label={if is_steady { "Earlier inspection" } else { "Inspection before last" }}>
        {trend.earlier.text()}
      </Step>
      <Step label={if is_steady { "Thinnest inspection" } else { "Last inspection" }}>
        {trend.latest.text()}
      </Step>
      <Step label="Wear between them">
        "{trend.loss()} mm in {trend.days().with_noun("day", "days")}"
        if is_steady { " afloat" }
      </Step>
      left_out = afloat.days_ashore(trend.stays, trend.earlier.day, today)
      if left_out > 0 {
        <Step label="Left out">"{left_out.with_noun("day", "days")} ashore"</Step>
      }
      <Step label="Wear in a year">
        "{(F64(trend.loss().units) * 36.5 / F64(trend.days())).to_fixed(1)} mm"
      </Step>
      if next_lift is some(lift) {
        until = wear.horizon(lift, today)
        <Step label={if until == lift { "By the next lift" } else { "By today" }}>
          "{trend.thickness_on(until)} mm on {dates.spelled(until)}"
        </Step>
      }
    } else if part.inspections.last() is some(only) {
      <Step label="Only inspection">{only.text()}</Step>
    }
    <Step label="Discard below">"{@discard} mm"</Step>
    if @too_thin is none and part.good_until is some(day) {
      <Step label="Good until">{dates.spelled(day)}</Step>
    }
  </dl>
  if @too_thin is none and wear.steady_line(part.inspections, part.stays) is none {
    <p class="muted">
      "It can't be called sound without a steady line. That needs an inspection at least {wear.days_for_a_steady_line} days afloat before its thinnest."
    </p>
  }
}

table introduction(basis: Basis) -> Str {
  :last_two => "This is the line through its last two inspections."
  :steady   => "This is its steady line, which runs out first."
}

// Why a part needs measuring, if it went unmeasured at a lift.
pub fn missed_lift(part: PartSurvey) -> Text? {
  day = try part.measure_from
  if wear.is_measured_since(part.inspections, day) { return none }
  "It has no reading from the lift of {dates.spelled(day)}, or since."
}

// Why a part's projection shouldn't be trusted, if there's a reason.
pub fn doubt(measurements: [Measurement]) -> Str? {
  line = try wear.last_two_line(measurements)
  if line.latest.thickness > line.earlier.thickness {
    "It read thicker than the time before, so its last two inspections show no wear. Measure it again."
  } else if line.days() < days_for_a_fair_rate {
    "Its last two inspections are close together, so between those two the rate of wear is rough."
  } else {
    none
  }
}

view Step(label: Str, children: view()) { <div><dt>{label}</dt><dd>children()</dd></div> }
