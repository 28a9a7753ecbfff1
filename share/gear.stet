// What a part is, whether it's on a mooring or ashore.

pub type Millimeters = Decimal(1)
pub type Thickness = Millimeters where 0.1 <= it <= 200, "Enter a thickness from 0.1 to 200 mm."

pub table Kind | label: Str {
  chain        | "Chain"
  shackle      | "Shackle"
  swivel       | "Swivel"
  ring         | "Ring"
}

// `size` is the part's thickness when new.
pub data Spec { kind: Kind, size: Thickness, discard: Thickness }
  where discard < size, "The discard thickness has to be less than the thickness when new."

// As in "19 mm chain".
pub fn Spec.text(self) -> Text {
  size = @size.text()
  "{size.strip_suffix(".0") else size} mm {@kind.name}"
}

// Whether such a part may go where the harbormaster has listed that one. A part is judged by its
// own discard thickness, so one with a lower limit would pass when it's too thin for the mooring.
pub fn Spec.suits(self, listed: Spec) -> Bool {
  // The rules and the mutations both call this, so only this claim would notice a mistake in it.
  claim every thickness: Thickness {
    if result and thickness < listed.discard { thickness < @discard }
  }

  claim if result { @kind == listed.kind }

  @kind == listed.kind and @discard >= listed.discard
}

test "a part suits a position of its kind, unless it has a lower discard thickness" {
  listed = Spec { kind: :chain, size: 19.0, discard: 14.0 }
  expect listed.suits(listed) and Spec { ..listed, size: 22.0, discard: 14.1 }.suits(listed)
  expect not Spec { ..listed, discard: 13.9 }.suits(listed)
  expect not Spec { ..listed, kind: :ring }.suits(listed)
}
