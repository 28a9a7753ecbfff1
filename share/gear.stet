// What a part is, whether it's on a mooring or ashore.

pub type Millimeters = Decimal(1)
pub type Thickness = Millimeters where 0.1 <= it <= 200, "Enter a thickness from 0.1 to 200 mm."
