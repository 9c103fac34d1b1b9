// Chooses what each frame shows.
import ./camera { View, grain }
import ./scout { Paths, Scout }
import ./shots { Aim, Script, Shot }
import ./story

// Frames count from 1, straight through the film.
pub data Frame { number: Int, step: Int, view: View }

// The film that was asked for, before anything is known of its sea.
pub type Plan =
  | plates(count: Int)  // The whole story, in this many frames.
  | cut(script: Script)

// One whose every frame is settled.
pub type Film = plates(count: Int) | cut(shots: List<Shot>, paths: Paths)

// Whether making the film means running the story ahead, which takes seconds.
pub fn Plan.needs_scouting(self) -> Bool { self is :cut(script) and script.follows_a_boat() }

// Makes the film for the sea of a seed, or fails if its shots are bad.
pub fn Plan.film(take self, seed: Int) -> Film {
  match take self {
    :plates(count) => :plates(count)
    :cut(script) => {
      var watcher = Scout(seed)
      list = script.accept(kind => watcher.finds(kind))
      last_year = list.last_where(shot => shot.aim is :follow(_, _))?.to else 1
      :cut(list, watcher.watch(story.first_step_of(last_year)))
    }
  }
}

pub fn Film.frame_count(self) -> Int {
  match self {
    :plates(count) => count
    :cut(list, _) => list.sum(shot => Int(shot.frames))
  }
}

// Hands over each frame in order.
pub fn Film.play<E>(self, show: fn(Frame) fails E) {
  match self {
    :plates(count) => for number in 1..=count {
      show(Frame { number, step: story.step_of_frame(number, count), view: camera.whole() })
    }
    :cut(list, paths) => {
      var shown = 0, last_view = camera.whole()
      for shot in list {
        for k in 1..=shot.frames {
          step = shot.step(k)
          goal = view_of(shot.aim, step, paths)
          view = if shot.glides { last_view.toward(goal, k, shot.frames) } else { goal }
          show(Frame { number: shown + k, step, view })
        }

        // A glide has arrived by its last frame.
        last_view = view_of(shot.aim, shot.step(shot.frames), paths)
        shown += shot.frames
      }
    }
  }
}

fn view_of(aim: Aim, step: Int, paths: Paths) -> View {
  match aim {
    :whole => camera.whole()
    :at(x, y, zoom) => camera.around(x * grain, y * grain, zoom)
    :follow(kind, zoom) => {
      (x, y) = paths.center(kind, step)
      camera.around(x, y, zoom)
    }
  }
}

// Its line in the list of frames.
pub fn Frame.listing(self) -> Text {
  "{@number} {story.year_of(@step)} {@step} {@view.listing()}\n"
}
