// The command: reads the options, and writes the frames to a folder or to standard output.
import cli
import io
import ./canvas { Canvas }
import ./field
import ./frame
import ./plate
import ./seabed
import ./story { Story }

// Saving a frame is the only way that a file is changed, so nothing is ever deleted.
claim never uses files except [files.read, io.make_folders, io.save]

// There's one sea, which is the story's, and only the frame module's layers put ink on a plate.
claim never uses seabed.invent except [Story.new]
claim never uses Canvas.blend except [frame.background, frame.draw]

type FrameCount = Int where it >= 1, "must be at least 1"

// Draws Herds of the Former Sea as a sequence of PPM frames, of 6 MB each.
data Options {
  out: cli.FileOrDash,       // the folder for the frames, or - to print them one after another
  seed: Int = 1960,          // which sea to imagine
  frames: FrameCount = 300,  // how many frames tell the story; 1 gives just the last plate
  list: Bool,                // draw nothing, and print each frame's number, year, step and view
}

Options is cli.Cli {
  out as "FOLDER", seed as "-s --seed N", frames as "-n --frames N"
}

type LeftoverFrame { name: Text }

// Frames count from 1, and their names sort in order.
fn frame_name(number: Int, count: FrameCount) -> Text {
  "plate-{number.zero_pad(max(4, "{count}".size))}.ppm"
}

// The N of a name such as plate-N.ppm. It may have a sign, and any number of digits.
fn numeral_in(name: Str) -> Str? {
  numeral = try name.strip_prefix("plate-")?.strip_suffix(".ppm")
  digits = numeral.strip_prefix("-") else numeral.trim_prefix("+")
  if not digits.is_empty() and digits.bytes.all(byte => byte.is_digit()) { numeral } else { none }
}

// Whether a file is an earlier run's frame that this run wouldn't replace.
fn is_leftover(name: Str, count: FrameCount) -> Bool {
  claim if numeral_in(name) is not none and not result {
    any number in 1..=count { name == frame_name(number, count) }
  }

  numeral = numeral_in(name) else return false
  number = numeral.to_int() else return true
  not (1 <= number <= count and name == frame_name(number, count))
}

fn prepare_folder(folder: Path, count: FrameCount) {
  io.make_folders(folder)
  for name in io.list_names(folder) {
    if is_leftover(name, count) { fail LeftoverFrame { name } }
  }
}

fn write_frames(options: Options) {
  folder = options.out.path()
  if folder is some(path) { prepare_folder(path, options.frames) }

  var tale = Story(options.seed)
  background = frame.background(options.seed)
  for number in 1..=options.frames {
    var sheet = copy background
    frame.draw(edit sheet, edit tale, story.step_of_frame(number, options.frames))
    if folder is some(path) {
      io.save("{path}/{frame_name(number, options.frames)}", sheet.ppm(), durable: false)
    } else {
      io.write_stdout(sheet.ppm())
    }
  }
}

fn list_frames(count: FrameCount) {
  claim never uses files

  view = "{plate.plain_left} {plate.plain_top} {field.width} {field.height}"
  io.with_stdout(
    add => for number in 1..=count {
      step = story.step_of_frame(number, count)
      add("{number} {story.year_of(step)} {step} {view}\n")
    }
  )
}

fn run(options: Options) {
  claim if options.list { write_frames never called }

  if options.list { list_frames(options.frames) } else { write_frames(options) }
}

fn main() -> u8 {
  options = cli.read<Options>("herds") catch e { return cli.report(e) }
  run(options) catch e {
    return match e {
      LeftoverFrame(old_frame) => io.report(
        1,
        "herds: {old_frame.name} is left from another run; remove it, or use another folder",
      )
      io.Error(reason) => io.report(1, "herds: {reason}")
    }
  }

  0
}
