// The slow and obvious version of the package, with a byte for each pixel. It's written from the
// spec and the notes, and calls none of the package's functions.

import cutout { Blend, Flaw, FlawKind, Rect }

pub data Picture { width: Int, height: Int, pixels: List<u8> }

pub fn Picture.filled(width: Int, height: Int, opacity: u8) -> Picture {
  Picture { width, height, pixels: List.filled(width * height, opacity) }
}

pub fn Picture.at(self, x: Int, y: Int) -> u8 { @pixels[y * @width + x] }

// Paints the part of a rectangle that's inside the picture.
pub fn Picture.paint(edit self, left: Int, top: Int, width: Int, height: Int, opacity: u8) {
  for y in max(top, 0)..min(top + height, @height) {
    for x in max(left, 0)..min(left + width, @width) { @pixels[y * @width + x] = opacity }
  }
}

pub fn Picture.crop(self, left: Int, top: Int, width: Int, height: Int) -> Picture {
  var pixels = List<u8>()
  for y in top..top + height { pixels.extend(@pixels[y * @width + left..][..width]) }
  Picture { width, height, pixels }
}

// Returns each square of 64 pixels, or what the picture has of it, in reading order.
pub fn Picture.tiles(self) -> List<Picture> {
  var tiles = List<Picture>()
  for top in 0..@height by 64 {
    for left in 0..@width by 64 {
      tiles.push(@crop(left, top, min(64, @width - left), min(64, @height - top)))
    }
  }

  tiles
}

pub fn Picture.is_uniform(self) -> Bool { @pixels.all(opacity => opacity == @pixels[0]) }

pub fn Picture.combine(self, other: Picture, blend: Blend) -> Picture {
  pixels = List.filled_by(@pixels.size, at => {
    a = Int(@pixels[at])
    b = Int(other.pixels[at])
    u8(match blend {
      :union => max(a, b)
      :intersect => min(a, b)
      :subtract => max(a - b, 0)
      :multiply => (2 * a * b + 255) / 510
    })
  })

  Picture { width: @width, height: @height, pixels }
}

pub fn Picture.bounds(self) -> Rect? {
  var xs = List<Int>(), ys = List<Int>()
  for at, opacity in @pixels {
    if opacity != 0 {
      xs.push(at % @width)
      ys.push(at / @width)
    }
  }

  rect_around(xs, ys)
}

fn rect_around(xs: [Int], ys: [Int]) -> Rect? {
  x = try xs.min()
  y = try ys.min()
  Rect { x, y, width: (try xs.max()) - x + 1, height: (try ys.max()) - y + 1 }
}

// Returns the frame that a shape and a margin give around `bounds`, or none if that's refused.
pub fn Picture.frame_around(self, bounds: Rect, across: Int, down: Int, margin: Int) -> Rect? {
  // These are all of the sizes of that shape that fit, from the smallest up.
  var sizes = List<(Int, Int)>()
  for width in 1..=@width {
    if width * down % across == 0 and width * down / across <= @height {
      sizes.push((width, width * down / across))
    }
  }

  roomy = sizes.filter(((width, height)) => {
    width >= bounds.width + 2 * margin and height >= bounds.height + 2 * margin
  })

  (width, height) = try (roomy.first() else sizes.last())
  if width < bounds.width or height < bounds.height { return none }

  x = grow_and_slide(bounds.x, bounds.x + bounds.width, width, @width)
  y = grow_and_slide(bounds.y, bounds.y + bounds.height, height, @height)
  Rect { x, y, width, height }
}

// Adds a pixel at each end in turn, from the far one, and returns the start once it's slid inside.
fn grow_and_slide(first: Int, end: Int, length: Int, side: Int) -> Int {
  var start = first
  for added in 0..length - (end - first) {
    if added % 2 == 1 { start -= 1 }
  }

  while start < 0 { start += 1 }
  while start + length > side { start -= 1 }
  start
}

pub data Settings { clear: u8 = 0, solid: u8 = 255, least_strength: u8 = 0 }

// A flaw, and where its own pixels are in the picture's list.
pub data Spot { flaw: Flaw, places: List<Int> }

pub fn Picture.flaws(self, smaller_than: Int) -> List<Flaw> {
  @spots(smaller_than, Settings {}).map(spot => spot.flaw)
}

pub fn Picture.spots(self, smaller_than: Int, settings: Settings) -> List<Spot> {
  specks = @flood_each(:speck, opacity => opacity > settings.clear)
  pinholes = @flood_each(:pinhole, opacity => opacity < settings.solid).filter(gap => {
    Rect { x, y, width, height } = gap.flaw.bounds
    x > 0 and y > 0 and x + width < @width and y + height < @height
  })

  (specks + pinholes).filter(
    spot => spot.flaw.area < smaller_than and spot.flaw.strength >= settings.least_strength
  )
}

pub fn Picture.select(self, spots: [Spot]) -> Picture {
  var selection = Picture.filled(@width, @height, 0)
  for spot in spots {
    for at in spot.places { selection.pixels[at] = 255 }
  }

  selection
}

// Returns the cleaned picture, the flaws that were mended, and the rims that were erased.
pub fn Picture.clean(
  self,
  speck_size: Int,
  pinhole_size: Int,
  settings: Settings,
) -> (Picture, List<Flaw>, List<Flaw>) {
  specks = @spots(speck_size, settings).filter(spot => spot.flaw.kind is :speck)
  var erased = copy self
  for speck in specks {
    for at in speck.places { erased.pixels[at] = 0 }
  }

  dust = @select(specks)
  rims = erased.flood_each(:speck, opacity => opacity > 0).filter(area => {
    area.places.size < speck_size
      and area.places.all(at => erased.pixels[at] <= settings.clear)
      and area.places.any(at => dust.shows_beside(at % @width, at / @width))
  })

  for rim in rims {
    for at in rim.places { erased.pixels[at] = 0 }
  }

  pinholes = erased.spots(pinhole_size, settings).filter(spot => spot.flaw.kind is :pinhole)
  var filled = copy erased
  for pinhole in pinholes {
    opacity = erased.opacities_around(pinhole).min() else panic("a pinhole is enclosed")
    for at in pinhole.places { filled.pixels[at] = opacity }
  }

  (filled, (specks + pinholes).map(spot => spot.flaw), rims.map(rim => rim.flaw))
}

fn Picture.shows_beside(self, x: Int, y: Int) -> Bool {
  for down in max(y - 1, 0)..min(y + 2, @height) {
    for across in max(x - 1, 0)..min(x + 2, @width) {
      if @at(across, down) > 0 { return true }
    }
  }

  false
}

fn Picture.opacities_around(self, pinhole: Spot) -> List<u8> {
  own = Set.of(pinhole.places)
  var around = List<u8>()
  for at in pinhole.places {
    for middle in [at - @width, at, at + @width] {
      for near in middle - 1..=middle + 1 {
        if not own.has(near) { around.push(@pixels[near]) }
      }
    }
  }

  around
}

// Measures each connected area of pixels that pass a test, by flooding it.
fn Picture.flood_each(self, kind: FlawKind, passes: fn(u8) -> Bool) -> List<Spot> {
  var found = List<Spot>(), is_waiting = @pixels.map(opacity => passes(opacity))
  for first in 0..@pixels.size {
    if not is_waiting[first] { continue }

    is_waiting[first] = false
    var xs: List<Int> = [first % @width], ys: List<Int> = [first / @width], done = 0
    while done < xs.size {
      for y in max(ys[done] - 1, 0)..min(ys[done] + 2, @height) {
        for x in max(xs[done] - 1, 0)..min(xs[done] + 2, @width) {
          if not is_waiting[y * @width + x] { continue }
          is_waiting[y * @width + x] = false
          xs.push(x)
          ys.push(y)
        }
      }

      done += 1
    }

    bounds = rect_around(xs, ys) else panic("an area has its first pixel")
    places = List.filled_by(xs.size, number => ys[number] * @width + xs[number])
    opacities = places.map(at => @pixels[at])
    strengths = if kind is :speck { opacities } else { opacities.map(opacity => 255 - opacity) }
    strength = strengths.max() else panic("an area has its first pixel")
    found.push(Spot {
      flaw: Flaw { kind, area: xs.size, x: xs[0], y: ys[0], bounds, strength },
      places,
    })
  }

  found
}
