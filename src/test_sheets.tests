// What the tests of drawing share.
import ./canvas { Canvas, color }
import ./plate

pub const white = color(0xffffff)

// A sheet of a plate's size, on which any ink will show.
pub fn white_sheet() -> Canvas { Canvas(plate.width, plate.height, white) }
