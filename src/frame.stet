// Puts the layers of a frame together.
import ./canvas { Canvas }
import ./captions { Credit }
import ./chart
import ./lens { Lens }
import ./margin
import ./plate
import ./salt
import ./seabed
import ./shore
import ./story { Story }
import ./trails

// All that's the same in every frame of a sequence.
pub fn background(seed: Int, credit: Credit? = none) -> Canvas {
  claim margin.draw called
  claim captions.draw_standing(seed: seed, credit: credit) called

  // It has no sea to draw from.
  claim never uses seabed.invent

  var sheet = plate.blank()
  margin.draw(edit sheet)
  captions.draw_standing(edit sheet, seed, credit)
  sheet
}

spec fn is_masked() -> Bool {
  last Canvas.mask(_, window) returned _ and window == plate.opening
}

// Runs the story on as far as a step, and draws a view of it over the background.
pub fn draw(edit sheet: Canvas, edit tale: Story, step: Int, view: Lens) {
  require tale.step <= step <= story.last_step

  claim if step < story.last_step { shore.draw never called }
  claim if step == story.last_step { shore.draw called }
  claim tale.step == step

  // Each layer is drawn once, from the story as it then stands.
  claim captions.draw_chapter.calls.size == 1
  claim trails.draw_whole.calls.size == if view.is_whole() { 1 } else { 0 }
  claim trails.draw_close.calls.size == if view.is_whole() { 0 } else { 1 }
  claim chart.draw_shrubs.calls.size == 1 and chart.draw_boats.calls.size == 1
  claim every captions.draw_chapter(_, shown) returned _ { shown == tale.step }
  claim every trails.draw_whole(_, marks) returned _ { identical(marks, tale.plain.crust) }
  claim every trails.draw_close(_, marks, _) returned _ { identical(marks, tale.plain.crust) }
  claim every chart.draw_shrubs(_, shrubs, shown, _) returned _ {
    identical(shrubs, tale.grove.shrubs) and shown == tale.step
  }

  claim every chart.draw_boats(_, boats, _) returned _ {
    boats.size == tale.plain.boats.hulls.size
      and every i, boat in boats { boat.hull == tale.plain.boats.hulls[i] }
  }

  claim every shore.draw(_, sea, _) returned _ { identical(sea, tale.plain.boats.seabed) }

  // Each is seen through the same lens, and what's drawn in strokes is cut off at the border.
  claim before salt.draw_close(_, through) { identical(through, view) }
  claim before trails.draw_close(_, _, through) { identical(through, view) }
  claim before chart.draw_shrubs(_, _, _, through) { identical(through, view) and is_masked() }
  claim before shore.draw(_, _, through) { identical(through, view) and is_masked() }
  claim before chart.draw_boats(_, _, through) { identical(through, view) and is_masked() }

  // Nothing else puts ink on the plate, and of these only the shore is given the seabed.
  claim never uses seabed.invent
  claim never uses Canvas.blend except [
    captions.draw_chapter,
    salt.draw_close,
    trails.draw_whole,
    trails.draw_close,
    chart.draw_shrubs,
    chart.draw_boats,
    shore.draw,
  ]

  tale.advance_to(step)
  captions.draw_chapter(edit sheet, tale.step)
  sheet.mask(plate.opening)
  if view.is_whole() {
    trails.draw_whole(edit sheet, tale.plain.crust)
  } else {
    salt.draw_close(edit sheet, view)
    trails.draw_close(edit sheet, tale.plain.crust, view)
  }

  chart.draw_shrubs(edit sheet, tale.grove.shrubs, tale.step, view)
  if step == story.last_step { shore.draw(edit sheet, tale.plain.boats.seabed, view) }
  chart.draw_boats(edit sheet, tale.sightings(), view)
}

// Holds a film's latest picture. Its `subject` is the step and the view that it shows.
pub type Easel {
  tale: Story,
  background: Canvas,
  subject: (Int, Lens)? = none,
  pub readonly ppm: List<u8> = [],
}

pub fn Easel.new(take tale: Story, take background: Canvas) -> Easel {
  claim result.subject is none

  Easel { tale, background }
}

pub fn Easel.show(edit self, step: Int, view: Lens) {
  // A picture is kept just when it's the one that's wanted, and then nothing is drawn.
  spec is_held = old @subject == (step, view)
  claim if is_held { draw never called and identical(self, old self) }
  claim if not is_held {
    draw.calls.size == 1
      and (last Canvas.ppm returned bytes and @ppm == bytes)
      and identical(@subject, some((step, view)))
  }

  claim before draw(sheet, _, drawn, through) {
    identical(sheet, old @background) and drawn == step and identical(through, view)
  }

  claim identical(@background, old @background)

  if @subject == (step, view) { return }
  var sheet = copy @background
  draw(edit sheet, edit @tale, step, view)
  (@subject, @ppm) = ((step, view), sheet.ppm())
}
