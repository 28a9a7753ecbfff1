// Draws many more histories of one part than model.tests can, since these need no server.
import random
import time { Date }
import ../share/afloat { Stays, TimeAshore }
import ../share/gear { Millimeters, Spec }
import ../share/wear { Measurement }
import ./model_harbor { Buoy, Gauging, Model, Piece }
import ./test_harbor { chain }

const today = 20_000

// Many of these are the same, or a day either side of 90 days apart.
const days_ago: List<Int> = [0, 1, 30, 89, 90, 91, 120, 179, 180, 181, 270, 365, 730]
const tenths: List<Int> = [139, 140, 150, 151, 152, 153, 160, 160, 170, 170, 171, 180, 180, 190]

test "any history gets the model's verdict, for a lift on either side of its last day" (seed: u64) {
  var dice = random.new(seed)
  for _ in 0..20 {
    (piece, stays) = draw(edit dice)
    measurements = piece.gaugings.map(it => Measurement {
      day: day(it.day),
      thickness: Millimeters.units(it.tenths),
    })

    if not piece.is_worn_out() {
      expect wear.projection(measurements, stays, chain.discard)?.good_until(chain.discard)
        == piece.good_until().map(day)
    }

    last_day = piece.good_until() else today + 3650
    for lift in [today - 30, today + 365, last_day, last_day + 1] {
      expect wear.verdict(
        measurements,
        stays,
        piece.spec,
        piece.raisings.max().map(day),
        day(lift),
        day(today),
      ) == Model { today }.verdict(piece, Buoy { id: "", lift })
    }
  }
}

fn draw(edit dice: random.Rng) -> (Piece, Stays) {
  // At 18 mm, 15 is exactly a quarter of the way from the discard thickness.
  listed = Spec { ..chain, size: if dice.below(2) == 0 { 18.0 } else { 19.0 } }
  var piece = Piece { id: "", tag: "", spec: listed, spot: :store }
  for _ in 0..dice.below(6) {
    (age, found) = (days_ago[dice.below(days_ago.size)], tenths[dice.below(tenths.size)])
    piece.gaugings.push(Gauging { day: today - age, tenths: found, author: :ann })
  }

  for _ in 0..dice.below(3) {
    piece.raisings.push(today - days_ago[dice.below(days_ago.size)])
  }

  var ashore = TimeAshore {}, is_fitted = true
  for number in today - 730..=today {
    if days_ago.has(today - number) and dice.below(4) == 0 {
      is_fitted = dice.below(2) == 0
      ashore = ashore.after_move(is_fitted, day(number))
    }

    if not is_fitted and number < today { piece.days_ashore.push(number) }
  }

  (piece, ashore.stays(day(today)))
}

fn day(number: Int) -> Date { Date.from_day_number(number) }
