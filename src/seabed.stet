// Invents a sea from a seed: a coast with bays and islands, the depths within it, and harbors.
import math { tau }
import random
import ./field
import ./outline { Point, direction, point }

pub type Centimeters = Int

pub data Seabed {
  depths: List<Centimeters>,  // How deep the water stood on each cell. Land is 0.
  harbors: List<Point> = [],
} where depths.size == field.area

// Depths are scaled so that every sea has deeps: this share of it is deeper than `deeps_depth`.
const deeps_share = 0.13
const deeps_depth = 900.0

const narrows = 16.0  // Half the width of the narrowest strait that joins two parts of the sea.

const harbor_count = 3
const harbor_depth = 120
const harbor_setback = 30.0  // From the coast to the middle of the basin.
const channel_length = 58.0

// A bay if `lift` is below zero, and otherwise an island or a cape.
data Landform { center: Point, axis: Point, length: F64, breadth: F64, lift: F64 }

// What lies beyond the plain is land.
pub fn Seabed.depth(self, x: Int, y: Int) -> Centimeters {
  if field.has(x, y) { @depths[field.index(x, y)] } else { 0 }
}

pub fn invent(seed: Int) -> Seabed {
  var rng = random.new(seed)
  is_sea = invent_coast(edit rng)
  var seabed = Seabed { depths: invent_depths(is_sea, edit rng) }
  seabed.dredge_harbors(is_sea)
  seabed
}

fn between(edit rng: random.Rng, low: F64, high: F64) -> F64 { low + (high - low) * rng.float() }

fn noise_origin(edit rng: random.Rng) -> Point { point(rng.float(), rng.float()) * 20_000.0 }

fn swirl(at: Point, size: F64) -> Point {
  point(field.noise(at, size, 3), field.noise(at + point(3_000, 7_000), size, 3))
}

// A place in the basin, which has a radius of 1.
fn in_basin(bearing: F64, radius: F64) -> Point {
  point(640, 420) + direction(bearing).times(point(590, 385)) * radius
}

fn invent_landforms(edit rng: random.Rng) -> List<Landform> {
  var forms = List<Landform>()
  start = between(edit rng, 0.0, tau)

  // Bays and capes take turns around the coast.
  for i in 0..14 {
    bearing = start + tau * (F64(i) + between(edit rng, -0.3, 0.3)) / 14.0
    forms.push(Landform {
      center: in_basin(bearing, between(edit rng, 0.9, 1.05)),
      axis: direction(bearing + between(edit rng, -0.7, 0.7)),
      length: between(edit rng, 80.0, 180.0),
      breadth: between(edit rng, 40.0, 75.0),
      lift: between(edit rng, 0.35, 0.8) * if i % 2 == 0 { 1.0 } else { -1.0 },
    })
  }

  // One great island stands out to sea, and small ones lie scattered off the far coast.
  for i in 0..7 {
    is_great = i == 0
    size = if is_great { between(edit rng, 55.0, 75.0) } else { between(edit rng, 13.0, 26.0) }
    center = if is_great {
      in_basin(start, between(edit rng, 0.1, 0.45))
    } else {
      in_basin(start + tau / 2.0 + 0.5 * F64(i - 3), between(edit rng, 0.5, 0.82))
    }

    axis = direction(between(edit rng, 0.0, tau))
    forms.push(Landform { center, axis, length: size * 1.8, breadth: size, lift: 1.5 })
  }

  forms
}

fn Landform.lift_at(self, at: Point) -> F64 {
  offset = at - @center
  reach = point(offset.dot(@axis) / @length, offset.cross(@axis) / @breadth).length_squared()
  if reach >= 4.0 { 0.0 } else { @lift * (1.0 - reach / 4.0).powi(4) }
}

// Returns whether the water covered each cell.
fn invent_coast(edit rng: random.Rng) -> List<Bool> {
  forms = invent_landforms(edit rng)
  origins = List.filled_by(3, _ => noise_origin(edit rng))
  is_low = List.filled_by(field.area, cell => {
    at = field.center(cell)
    warped = at + swirl(at + origins[0], 260.0) * 70.0 + swirl(at + origins[1], 65.0) * 30.0
    from_middle = (warped - point(640, 420)).over(point(590, 385)).abs()
    basin = (from_middle.x.pow(2.3) + from_middle.y.pow(2.3)).sqrt() - 1.0

    // The ground rises steeply near the border, so that the whole sea fits on the plate.
    border = min(min(at.x, F64(field.width) - at.x), min(at.y, F64(field.height) - at.y))
    rim = (24.0 / border).powi(2)
    relief = forms.sum(form => form.lift_at(warped)) + 0.2 * field.noise(at + origins[2], 130.0, 5)
    basin + relief + rim < 0.0
  })

  without_creeks(is_low)
}

// Silts up any water that's too narrow for skiffs to go in and out of, as no trail could show it.
fn without_creeks(is_low: [Bool]) -> List<Bool> {
  offshore = field.distances(cell => not is_low[cell])
  is_open_water = largest_body(offshore.map(distance => distance >= narrows))
  from_open_water = field.distances(cell => is_open_water[cell])
  largest_body(
    List.filled_by(field.area, cell => is_low[cell] and from_open_water[cell] < narrows + 4.0)
  )
}

// Keeps only the largest connected group of cells, since a hollow that's cut off was never sea.
fn largest_body(is_low: [Bool]) -> List<Bool> {
  var is_seen = List.filled(field.area, false), largest = List<Int>()
  for start in 0..field.area {
    if is_seen[start] or not is_low[start] { continue }
    var body: List<Int> = [start], next = 0
    is_seen[start] = true
    while next < body.size {
      for cell in field.neighbors(body[next]) {
        if is_seen[cell] or not is_low[cell] { continue }
        is_seen[cell] = true
        body.push(cell)
      }

      next += 1
    }

    if body.size > largest.size { largest = body }
  }

  var is_sea = List.filled(field.area, false)
  for cell in largest { is_sea[cell] = true }
  is_sea
}

// The bed falls away from the coast, more steeply in some parts, and has banks and hollows.
fn invent_depths(is_sea: [Bool], edit rng: random.Rng) -> List<Centimeters> {
  offshore = field.distances(cell => not is_sea[cell])
  rounded = field.blurred(field.blurred(offshore, 14), 14)
  origins = List.filled_by(2, _ => noise_origin(edit rng))
  falls = List.filled_by(field.area, cell => {
    at = field.center(cell)
    openness = min(offshore[cell] / 70.0, 1.0)
    distance = offshore[cell] + (rounded[cell] - offshore[cell]) * openness
    steepness = (0.55 * field.noise(at + origins[0], 330.0, 2)).exp()
    distance * steepness + 26.0 * openness * field.noise(at + origins[1], 110.0, 3)
  })

  var deepest_first = List<F64>()
  for cell in 0..field.area by 7 {
    if is_sea[cell] { deepest_first.push(falls[cell]) }
  }

  deepest_first.sort_by(fall => -fall)
  scale = deeps_depth / deepest_first[(F64(deepest_first.size) * deeps_share).to_int_clamped()]
  List.filled_by(field.area, cell => {
    if is_sea[cell] { (falls[cell] * scale).to_int_clamped(low: 1) } else { 0 }
  })
}

// Digs square basins just behind the most sheltered beaches, keeping them well apart.
fn Seabed.dredge_harbors(edit self, is_sea: [Bool]) {
  inland = field.distances(cell => is_sea[cell])
  var sites = List<Point>(), beaches = List<Point>()
  for cell, distance in inland {
    at = field.center(cell)
    is_in_view = 50.0 < at.x < F64(field.width - 50) and 50.0 < at.y < F64(field.height - 50)
    if is_in_view and (distance - harbor_setback).abs() < 0.5 { sites.push(at) }
    if distance == 1.0 { beaches.push(at) }
  }

  exposure = field.blurred(is_sea.map(is_wet => if is_wet { 1.0 } else { 0.0 }), 60)
  sites.sort_by(site => exposure[field.cell_at(site)])
  for site in sites {
    if @harbors.size == harbor_count { return }
    if @harbors.any(harbor => (harbor - site).length() < 400.0) { continue }
    beach = beaches.min_by(beach => (beach - site).length()) else panic("a sea has a coast")
    seaward = (beach - site).normalize_or_zero()

    // A harbor needs open water outside its mouth, and not just a creek.
    roadstead = site + seaward * channel_length
    if @depth(roadstead.x.to_int_clamped(), roadstead.y.to_int_clamped()) >= harbor_depth {
      @dredge_harbor(site, seaward)
    }
  }
}

fn Seabed.dredge_harbor(edit self, site: Point, seaward: Point) {
  for cell, edit depth in @depths {
    offset = field.center(cell) - site
    (along, across) = (offset.dot(seaward), offset.cross(seaward))
    is_basin = along.abs() < 17.0 and across.abs() < 33.0
    is_channel = 0.0 < along < channel_length and across.abs() < 16.0
    if is_basin or is_channel { depth = max(depth, harbor_depth) }
  }

  @harbors.push(site)
}
