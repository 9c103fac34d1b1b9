// Chooses what each frame shows.
import ./camera { View, grain }
import ./shots { Aim, Shot }
import ./story

// Frames count from 1, straight through the film.
pub data Frame { number: Int, step: Int, view: View }

pub type Film =
  | plates(count: Int)  // The whole story, in this many frames.
  | cut(shots: List<Shot>)

pub fn Film.frame_count(self) -> Int {
  match self {
    :plates(count) => count
    :cut(list) => list.sum(shot => Int(shot.frames))
  }
}

// Hands over each frame in order.
pub fn Film.play<E>(self, show: fn(Frame) fails E) {
  match self {
    :plates(count) => for number in 1..=count {
      show(Frame { number, step: story.step_of_frame(number, count), view: camera.whole() })
    }
    :cut(list) => {
      var shown = 0, last_view = camera.whole()
      for shot in list {
        for k in 1..=shot.frames {
          goal = view_of(shot.aim)
          view = if shot.glides { last_view.toward(goal, k, shot.frames) } else { goal }
          show(Frame { number: shown + k, step: shot.step(k), view })
        }

        // A glide has arrived by its last frame.
        last_view = view_of(shot.aim)
        shown += shot.frames
      }
    }
  }
}

fn view_of(aim: Aim) -> View {
  match aim {
    :whole => camera.whole()
    :at(x, y, zoom) => camera.around(x * grain, y * grain, zoom)
  }
}

// Its line in the list of frames.
pub fn Frame.listing(self) -> Text {
  "{@number} {story.year_of(@step)} {@step} {@view.listing()}\n"
}
