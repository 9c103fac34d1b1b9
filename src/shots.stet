// Reads a list of shots, which has a line of FRAMES FROM TO VIEW [glide] for each.
import ./camera { Zoom }
import ./field
import ./plate
import ./species { Kind }
import ./story { Year }

pub type Length = Int where 1 <= it <= 100_000

pub type Aim =
  | whole
  | at(x: Int, y: Int, zoom: Zoom)  // The point is on the plain, in cells.
  | follow(kind: Kind, zoom: Zoom)

// Lines count from 1, and include the blank ones and the comments.
pub data Shot { line: Int, frames: Length, from: Year, to: Year, aim: Aim, glides: Bool }

pub table Fault | message: LogLine {
  wrong_words   | "expected FRAMES FROM TO VIEW [glide]"
  bad_length    | "FRAMES must be a whole number from 1 to 100000"
  bad_year      | "FROM and TO must be whole years from 1 to 60"
  runs_backward | "the years run backward"
  bad_view      | "VIEW must be whole, at X Y ZOOM or follow KIND ZOOM, and only glide may come after it"
  bad_kind      | "KIND must be skiff, launch, seiner, common, sturgeon or mother"
  absent_kind   | "that kind doesn't live in this sea"
  bad_point     | "X must be a whole number from 320 to 1599, and Y from 122 to 961"
  bad_zoom      | "ZOOM must be a whole number from 1 to 8"
}

pub data BadShot { line: Int, fault: Fault }
pub data NoShots {}

// A file's shots, as far as its first badly written line. That line isn't refused yet, since an
// earlier one may follow a kind that the sea doesn't have, and the first fault is the one to name.
pub type Script { shots: List<Shot>, bad_shot: BadShot? = none }
  claim every shot in @shots { shot.from <= shot.to }
  claim every i in 1..@shots.size { @shots[i - 1].to <= @shots[i].from }

const blanks = ascii_set(" \t")

pub fn parse(file: Str) -> Script {
  var shots = List<Shot>()
  for index, text in file.lines() {
    words = text.split_in(blanks).filter(word => not word.is_empty())
    if words.is_empty() or words[0].starts_with("#") { continue }
    shot = parse_shot(index + 1, words, shots.last()?.to else 1) catch fault {
      return Script { shots, bad_shot: BadShot { line: index + 1, fault } }
    }

    shots.push(shot)
  }

  Script { shots }
}

// Whether it's well written, and any of its shots follows a boat.
pub fn Script.follows_a_boat(self) -> Bool {
  @bad_shot is none and @shots.any(shot => shot.aim is :follow(_, _))
}

// Returns the shots, or fails with the first fault. `lives` says whether the sea has a kind.
pub fn Script.accept(take self, lives: fn(Kind) -> Bool) -> List<Shot> {
  claim if succeeds { result.size > 0 }
  claim if succeeds {
    every shot in result { shot.from <= shot.to }
  }

  claim if succeeds {
    every i in 1..result.size { result[i - 1].to <= result[i].from }
  }

  for shot in @shots {
    if shot.aim is :follow(kind, _) and not lives(kind) {
      fail BadShot { line: shot.line, fault: :absent_kind }
    }
  }

  if @bad_shot is some(bad) { fail bad }
  if @shots.is_empty() { fail NoShots {} }
  @shots
}

fn parse_shot(line: Int, words: [Str], earliest: Year) -> Shot {
  claim if succeeds { earliest <= result.from <= result.to }

  if words.size < 4 { fail Fault.wrong_words }
  frames = number(words[0], 1, 100_000) else fail Fault.bad_length
  from = number(words[1], 1, story.last_year) else fail Fault.bad_year
  to = number(words[2], 1, story.last_year) else fail Fault.bad_year
  if not (earliest <= from <= to) { fail Fault.runs_backward }
  glides = words[words.size - 1] == "glide"
  aim = parse_aim(if glides { words[3..words.size - 1] } else { words[3..] })
  Shot { line, frames, from, to, aim, glides }
}

fn parse_aim(words: [Str]) -> Aim {
  match words {
    ["whole"] => :whole
    ["at", x, y, zoom] => :at(
      parse_cell(x, plate.plain_left, field.width),
      parse_cell(y, plate.plain_top, field.height),
      parse_zoom(zoom),
    )
    ["follow", kind, zoom] => :follow(kind_named(kind) else fail Fault.bad_kind, parse_zoom(zoom))
    else => fail Fault.bad_view
  }
}

table kind_named(word: Str) -> Kind? {
  "skiff"    => :skiff
  "launch"   => :launch
  "seiner"   => :seiner
  "common"   => :side_trawler
  "sturgeon" => :stern_trawler
  "mother"   => :mother_ship
  else       => none
}

// Turns a column or a row of the plate into one of the plain.
fn parse_cell(word: Str, first: Int, count: Int) -> Int {
  (number(word, first, first + count - 1) else fail Fault.bad_point) - first
}

fn parse_zoom(word: Str) -> Zoom { number(word, 1, 8) else fail Fault.bad_zoom }

fn number(word: Str, least: Int, most: Int) -> Int? {
  value = try word.parse_digits(10)
  if least <= value <= most { value } else { none }
}

// The step that a shot's kth frame shows.
pub fn Shot.step(self, k: Int) -> Int {
  require 1 <= k <= @frames, @from <= @to

  spec start = story.first_step_of(@from)
  spec end = story.first_step_of(@to)
  claim (result - start) * @frames <= (end - start) * k < (result - start + 1) * @frames
  claim start <= result <= end

  // So the shore, which is the last step's, can't be seen before a shot gets to year 60.
  claim (result == story.last_step) == (@to == 60 and (@from == 60 or k == @frames))

  (first, last) = (story.first_step_of(@from), story.first_step_of(@to))
  first + (last - first) * k / @frames
}

// What mustn't happen: a frame that shows an earlier step than one before it, in a shot or across a
// cut.
pub proof fn time_never_runs_backward(shot: Shot, k: Int, later: Shot, j: Int) {
  require 1 <= k <= shot.frames, shot.from <= shot.to
  require 1 <= j <= later.frames, later.from <= later.to
  require shot.to <= later.from or (shot == later and k <= j)
  claim shot.step(k) <= later.step(j)
}
