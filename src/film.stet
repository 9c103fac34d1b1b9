// Chooses what each frame shows.
import ./field
import ./plate
import ./shots { Shot }
import ./story

// Frames count from 1, straight through the film.
pub data Frame { number: Int, step: Int }

pub type Film =
  | plates(count: Int)  // The whole story, in this many frames.
  | cut(shots: List<Shot>)

pub fn Film.frame_count(self) -> Int {
  match self {
    :plates(count) => count
    :cut(list) => list.sum(shot => Int(shot.frames))
  }
}

// Hands over each frame in order.
pub fn Film.play<E>(self, show: fn(Frame) fails E) {
  match self {
    :plates(count) => for number in 1..=count {
      show(Frame { number, step: story.step_of_frame(number, count) })
    }
    :cut(list) => {
      var shown = 0
      for shot in list {
        for k in 1..=shot.frames { show(Frame { number: shown + k, step: shot.step(k) }) }
        shown += shot.frames
      }
    }
  }
}

// Its line in the list of frames.
pub fn Frame.listing(self) -> Text {
  view = "{plate.plain_left} {plate.plain_top} {field.width} {field.height}"
  "{@number} {story.year_of(@step)} {@step} {view}\n"
}
