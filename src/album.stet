// A folder of frames, and its rules: one run at a time, and no frame left over from another.
import io

pub type FrameCount = Int where it >= 1, "must be at least 1"

pub data LeftoverFrame { name: Text }

pub table LostFolder | message: LogLine {
  in_use             | "is in use by another run; wait for it to end, or use another folder"
  moved              | "was moved while its frames were being written"
}

// Frames count from 1, and their names sort in order.
fn frame_name(number: Int, count: FrameCount) -> Text {
  "plate-{number.zero_pad(max(4, "{count}".size))}.ppm"
}

// The N of a name such as plate-N.ppm. It may have a sign, and any number of digits.
fn numeral_in(name: Str) -> Str? {
  numeral = try name.strip_prefix("plate-")?.strip_suffix(".ppm")
  digits = numeral.strip_prefix("-") else numeral.trim_prefix("+")
  if not digits.is_empty() and digits.bytes.all(byte => byte.is_digit()) { numeral } else { none }
}

// Whether a file is an earlier run's frame that this run wouldn't replace.
fn is_leftover(name: Str, count: FrameCount) -> Bool {
  claim if numeral_in(name) is not none and not result {
    any number in 1..=count { name == frame_name(number, count) }
  }

  numeral = numeral_in(name) else return false
  number = numeral.to_int() else return true
  not (1 <= number <= count and name == frame_name(number, count))
}

// A folder that's this run's alone, until the album is dropped or the run ends in any way. The lock
// is on the folder itself, so it adds no file, and holds by whatever path the folder is named.
pub type Album { path: Path, folder: io.Folder, lock: io.Lock, count: FrameCount }

pub fn Album.open(path: Path, count: FrameCount) -> Album {
  folder = io.Folder.open_or_create(path)
  lock = folder.lock(wait: 0s) catch io.Error { reason: :busy, .. } { fail LostFolder.in_use }
  for name in folder.list_names() {
    if is_leftover(name, count) { fail LeftoverFrame { name } }
  }

  Album { path, folder, lock, count }
}

// It saves to the folder that it locked, since the path may have come to name another run's.
pub fn Album.save(self, number: Int, ppm: [u8]) {
  @folder.save(frame_name(number, @count), ppm, durable: false)
  (some(named), some(own)) = (io.stat(@path), @folder.stat()) else fail LostFolder.moved
  if not named.is_same_file(own) { fail LostFolder.moved }
}

// Fails if a run is writing to a folder, and changes nothing. Any other fault of the folder is
// found when its album is opened.
pub fn refuse_if_in_use(path: Path) {
  claim never uses files except [files.read, io.Folder.lock]

  _lock = io.Folder.open_to_read(path).lock(wait: 0s, shared: true) catch e {
    if e.reason is :busy { fail LostFolder.in_use }
    return
  }
}
