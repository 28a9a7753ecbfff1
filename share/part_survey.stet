// What the screens are told about a part, which is all that it takes to judge it for any lift.
import time { Date }
import ./afloat { Stays }
import ./gear { Spec }
import ./sightings { Whereabouts }
import ./wear { Measurement, Verdict }
import ./wording { Tag }

pub data PartDetails { tag: Tag, spec: Spec }

// `inspections` has one measurement for each day, oldest first. `good_until` is the last day on
// which the part is projected not to be below its discard thickness, if there is one.
pub data PartSurvey {
  key id: Text,
  details: PartDetails,
  whereabouts: Whereabouts,
  inspections: List<Measurement>,
  stays: Stays,
  measure_from: Date?,
  good_until: Date?,
}

pub fn PartSurvey.new(
  take details: PartDetails,
  take whereabouts: Whereabouts,
  measurements: [Measurement],
  take stays: Stays,
  measure_from: Date?,
) -> PartSurvey {
  discard = details.spec.discard
  good_until = wear.projection(measurements, stays, discard)?.good_until(discard)
  PartSurvey {
    id: whereabouts.part_id,
    details,
    whereabouts,
    inspections: wear.inspections(measurements),
    stays,
    measure_from,
    good_until,
  }
}

// Its verdict, if it has to last until this lift.
pub fn PartSurvey.verdict(self, next_lift: Date, today: Date) -> Verdict {
  wear.verdict(@inspections, @stays, @details.spec, @measure_from, next_lift, today)
}

// The part as it would be once this reading was saved.
pub fn PartSurvey.with_reading(self, reading: Measurement) -> PartSurvey {
  PartSurvey(@details, @whereabouts, @inspections + [reading], @stays, @measure_from)
}

// A survey has only a part's inspections, and gives the same verdict as all its readings do.
pub proof fn survey_is_enough(
  part: PartSurvey,
  measurements: [Measurement],
  next_lift: Date,
  today: Date,
) {
  require part.inspections == wear.inspections(measurements)
  claim part.verdict(next_lift, today) == wear.verdict(
    measurements, part.stays, part.details.spec, part.measure_from, next_lift, today,
  )

  wear.inspections_are_enough(
    measurements, part.stays, part.details.spec, part.measure_from, next_lift, today,
  )
}
