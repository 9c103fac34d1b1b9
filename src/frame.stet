// Puts the layers of a frame together.
import ./canvas { Canvas }
import ./captions
import ./chart
import ./margin
import ./plate
import ./shore
import ./story { Story }

// All that's the same in every frame of a sequence.
pub fn background(seed: Int) -> Canvas {
  var sheet = plate.blank()
  margin.draw(edit sheet)
  captions.draw_standing(edit sheet, seed)
  sheet
}

// Runs the story on as far as a frame, and draws it over the background.
pub fn draw(edit sheet: Canvas, edit tale: Story, number: Int, count: Int) {
  require 1 <= number <= count

  claim if number < count { shore.draw never called }
  claim if number == count { shore.draw called }

  tale.advance_to(story.step_of_frame(number, count))
  captions.draw_chapter(edit sheet, tale.step)
  chart.draw_trails(edit sheet, tale.plain.crust)
  chart.draw_shrubs(edit sheet, tale.grove.shrubs, tale.step)
  if number == count { shore.draw(edit sheet, tale.plain.boats.seabed) }
  for sighting in tale.sightings() { chart.draw_boat(edit sheet, sighting) }
}
