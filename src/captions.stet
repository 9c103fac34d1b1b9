// The words above and below the plain.
import ./canvas { Canvas }
import ./field
import ./lettering { Style, write }
import ./outline { Point, point }
import ./plate { faded_ink, ink }
import ./story { last_step }

const small = Style { color: faded_ink, size: 12.0, tracking: 0.3 }

// The baselines of the lines above and below the plain.
const title_line = 62.0
const subtitle_line = 93.0
const chapter_line = 1012.0
const foot_line = 1046.0

// A line of the user's own, for the foot of the plate. Only `read_credit` makes one.
pub type Credit { text: Text }

pub table BadCredit | message: LogLine {
  bad_character     | "has a character other than A to Z, a to z, digits, spaces and . , : - ' ( )"
  too_wide          | "would be wider than the plain, which is 1280 pixels"
}

pub fn read_credit(given: Str) -> Credit {
  text = given.trim_chars(" ")
  if not lettering.can_set(text) { fail BadCredit.bad_character }
  if lettering.width_of(text, small) > F64(field.width) { fail BadCredit.too_wide }
  Credit { text }
}

fn centered(y: F64) -> Point { point(F64(plate.width) / 2.0, y) }

fn provenance(seed: Int) -> Text {
  "This seabed is imagined, from seed {seed}. The Aral Sea was real: its rivers were turned aside, and its fishing towns lost their shore."
}

// What the plate shows at a step of the story.
fn chapter(step: Int) -> Str {
  if step == last_step { return "The blue line is where the water was." }
  match step * 100 / last_step {
    0..=4 => "The herds set out across the salt."
    5..=15 => "The young follow their elders, cropping the crust and leaving rust."
    16..=31 => "Each keeps to ground where the water would just have cleared its keel."
    32..=49 => "Skiffs wander the old shallows, while the great ships circle the deeps."
    50..=69 => "Their trails remember the bays, the islands and the harbors."
    70..=89 => "Saxaul has taken root in the oldest furrows."
    else => "The whole sea is there, all but the water."
  }
}

// The words that are on every plate. A credit takes the place of the seabed's provenance.
pub fn draw_standing(edit sheet: Canvas, seed: Int, credit: Credit? = none) {
  claim if credit is some(own) { write(text: own.text) called }

  // With any credit, or with none, the plate says that its seabed is imagined.
  claim if credit is none { write(text: provenance(seed)) called }
  claim if credit is not none { write(text: "This seabed is imagined.") called }

  title = Style { color: ink, size: 30.0, tracking: 8.0 }
  write(edit sheet, "HERDS OF THE FORMER SEA", centered(title_line), title)
  subtitle = Style { color: faded_ink, size: 14.0, is_italic: true, tracking: 0.6 }
  write(
    edit sheet,
    "The trawlers of the salt plain, and their range",
    centered(subtitle_line),
    subtitle,
  )
  write(edit sheet, credit?.text else provenance(seed), centered(foot_line), small)

  // A credit might say anything, so the plate says at its head that the seabed is imagined.
  if credit is not none { draw_note(edit sheet, "This seabed is imagined.") }
}

// Sets small print in line with the subtitle, to end just short of the plain's right edge.
fn draw_note(edit sheet: Canvas, text: Str) {
  end = F64(plate.opening.right - 3)
  write(edit sheet, text, point(end - lettering.width_of(text, small) / 2.0, subtitle_line), small)
}

pub fn draw_chapter(edit sheet: Canvas, step: Int) {
  line = "Year {story.year_of(step)}.   {chapter(step)}"
  write(edit sheet, line, centered(chapter_line), Style { color: ink, size: 17.0, is_italic: true })
}
