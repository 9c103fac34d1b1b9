// What the tests of drawing share.
import ./canvas { Canvas, color }
import ./field
import ./outline { Point, point }
import ./plate
import ./saxaul { Shrub }

pub const white = color(0xffffff)

// A sheet of a plate's size, on which any ink will show.
pub fn white_sheet() -> Canvas { Canvas(plate.width, plate.height, white) }

// A shrub grows upward from its root, and all of its ink is within this many cells of its crown.
pub const crown_radius = 10.5

pub fn crown_of(shrub: Shrub) -> Point { field.center(shrub.cell) - point(0, 4) }
