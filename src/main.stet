// The command: reads the options, and writes the frames to a folder or to standard output.
import cli
import io
import ./album { Album, FrameCount, LeftoverFrame, LostFolder }
import ./canvas { Canvas }
import ./captions { BadCredit, Credit }
import ./film { Film, Plan }
import ./frame { Easel }
import ./seabed
import ./shots { BadShot, NoShots }
import ./story { Story }

// Saving a frame is the only way that a file is changed, so nothing is ever deleted.
claim never uses files except [files.read, io.Folder.open_or_create, io.Folder.lock, io.Folder.save]

// Nothing is saved until the run has locked a folder against all others.
claim before io.Folder.save(_, _, _, _, _) { io.Folder.lock(shared: false) returned _ }

// A sea is only ever a story's, and only the frame module's layers put ink on a plate.
claim never uses seabed.invent except [Story.new]
claim never uses Canvas.blend except [frame.background, frame.draw]

const usual_frames = 300

// Draws Herds of the Former Sea as a sequence of PPM frames, of 6 MB each.
data Options {
  out: cli.FileOrDash,  // the folder for the frames, or - to print them one after another
  seed: Int = 1960,     // which sea to imagine
  // how many frames tell the story (300 by default); 1 gives just the last plate
  frames: FrameCount?,
  // cut a film from this file's shots, each a line of FRAMES FROM TO VIEW [glide]
  shots: cli.File?,
  // your own small print for the foot of each plate, as in --credit "Made by Ada, 2027."
  credit: cli.AnyText?,
  list: Bool,  // draw nothing, and print each frame's number, year, step and view
} where frames is none or shots is none, "--shots takes the place of --frames, so give just one"

Options is cli.Cli {
  out as "FOLDER",
  seed as "-s --seed N",
  frames as "-n --frames N",
  shots as "--shots FILE",
  credit as "--credit TEXT"
}

fn write_frames(reel: Film, seed: Int, credit: Credit?, folder: Path?) {
  out = if folder is some(path) { some(Album.open(path, reel.frame_count())) } else { none }
  var easel = Easel(Story(seed), frame.background(seed, credit))
  reel.play(next => {
    easel.show(next.step, next.view.lens())
    if out is some(own) { own.save(next.number, easel.ppm) } else { io.write_stdout(easel.ppm) }
  })
}

fn list_frames(reel: Film) {
  claim never uses files

  io.with_stdout(add => reel.play(next => add(next.listing())))
}

fn chosen_film(options: Options) -> Plan {
  claim never uses files except [files.read]

  file = options.shots else return :plates(options.frames else usual_frames)
  :cut(shots.parse(io.reader(file.path()).read_all().utf8_lossy()))
}

fn run(options: Options) {
  claim if options.list {
    write_frames never called and album.refuse_if_in_use never called
  }

  claim never uses files except [chosen_film, album.refuse_if_in_use, write_frames]

  // Every shot has been accepted before anything is written or listed.
  claim before write_frames(_, _, _, _) { chosen_film returned _ and Plan.film returned _ }
  claim before list_frames(_) { chosen_film returned _ and Plan.film returned _ }

  // So has a credit, if one was given.
  claim before write_frames(_, _, _, _) {
    options.credit is none or captions.read_credit returned _
  }

  claim before list_frames(_) { options.credit is none or captions.read_credit returned _ }

  credit = if options.credit is some(given) {
    some(captions.read_credit(given.text()))
  } else {
    none
  }

  plan = chosen_film(options)
  if options.list { return list_frames(plan.film(options.seed)) }

  // The folder isn't made until the shots are accepted, but one that's in use is refused at once.
  folder = options.out.path()
  if plan.needs_scouting() and folder is some(path) { album.refuse_if_in_use(path) }
  write_frames(plan.film(options.seed), options.seed, credit, folder)
}

fn main() -> u8 {
  options = cli.read<Options>("herds") catch e { return cli.report(e) }
  run(options) catch e {
    return match e {
      BadCredit(fault) => io.report(2, "herds: --credit {fault.message}")
      BadShot(bad) => io.report(2, "herds: line {bad.line}: {bad.fault.message}")
      NoShots(_) => io.report(2, "herds: the file has no shots")
      LeftoverFrame(old_frame) => io.report(
        1,
        "herds: {old_frame.name} is left from another run; remove it, or use another folder",
      )
      LostFolder(fault) => io.report(1, "herds: the folder {fault.message}")
      io.Error(reason) => io.report(1, "herds: {reason}")
    }
  }

  0
}
