// Shows how a part's projection was worked out, so that anyone can check it.
import time { Date }
import ../../share/dates
import ../../share/wear { Measurement }
import ../../src/survey { PartSurvey }

// Over a shorter time than this, a tenth of a millimeter's error makes a large difference.
const days_for_a_fair_rate = 30

pub view Working(part: PartSurvey, today: Date, next_lift: Date?) {
  live discard = part.details.spec.discard
  live too_thin = part.inspections.first_where(it => it.thickness < @discard)

  if @too_thin is some(found) {
    <p class="alert danger">
      "It measured {found.text()}, which is below its discard thickness. If that reading is wrong, strike it out."
    </p>
  }

  line = wear.trend(part.inspections)

  if doubt(part.inspections) is some(reason) { <p class="alert warning">{reason}</p> }
  <dl class="working">
    if line is some(trend) {
      <Step label="Inspection before last">{trend.earlier.text()}</Step>
      <Step label="Last inspection">{trend.latest.text()}</Step>
      <Step label="Wear between them">
        "{trend.loss()} mm in {trend.days().with_noun("day", "days")}"
      </Step>
      <Step label="Wear in a year">
        "{(F64(trend.loss().units) * 36.5 / F64(trend.days())).to_fixed(1)} mm"
      </Step>
      if next_lift is some(lift) {
        until = wear.horizon(lift, today)
        <Step label={if until == lift { "By the next lift" } else { "By today" }}>
          "{trend.thickness_on(until)} mm on {dates.spelled(until)}"
        </Step>
      }
    } else if part.inspections.last() is some(only) {
      <Step label="Only inspection">{only.text()}</Step>
    }
    <Step label="Discard below">"{@discard} mm"</Step>
    if @too_thin is none and part.good_until is some(day) {
      <Step label="Good until">{dates.spelled(day)}</Step>
    }
  </dl>
  if line is none {
    <p class="muted">"Its wear can be projected once it has been measured on two days."</p>
  }
}

// Why a part's projection shouldn't be trusted, if there's a reason.
pub fn doubt(measurements: [Measurement]) -> Str? {
  line = try wear.trend(measurements)
  if line.latest.thickness > line.earlier.thickness {
    "It read thicker than the time before, so no wear is projected. Measure it again."
  } else if line.days() < days_for_a_fair_rate {
    "Its last two inspections are close together, so the rate of wear is rough."
  } else {
    none
  }
}

view Step(label: Str, children: view()) { <div><dt>{label}</dt><dd>children()</dd></div> }
