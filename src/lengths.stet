// The kinds of length that a design has. A length's `units` are microns.

pub type Millimeters = Decimal(3)
pub type Position = Millimeters where 0 <= it <= 2000
pub type Extent = Millimeters where 1 <= it <= 2000
pub type LineWidth = Millimeters where 0.001 <= it <= 10
pub type Pitch = Millimeters where 0.2 <= it <= 20

pub const microns_per_inch = 25_400
