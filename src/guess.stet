// Guesses at the yarn that's out of sight, from what has been seen and what `rules` says of the
// dye.
import random { Rng }
import ./deal { longest_band, shortest_band }
import ./yarn { Color, End }

// What's still to come of a run of five bands: that many more, each in one of the unused colors.
data Run { unused: List<Color>, bands_left: Size }

pub type Guesser {
  color: Color,     // of the last band in sight
  length: Size,     // of that band, so far
  runs: List<Run>,  // one for each way in which the bands so far could fall into runs
}

// `seen` is the yarn from the very start of `end`.
pub fn Guesser.new(seen: [Color], end: End) -> Guesser {
  require not seen.is_empty()

  var bands = List<Color>(), length: Size = 0
  for color in seen {
    if bands.last() != color {
      bands.push(color)
      length = 0
    }

    length += 1
  }

  // Runs are counted from the outside, so the one at the center may have any number of bands.
  first_run_sizes: List<Size> = if end == :outside { [5] } else { [1, 2, 3, 4, 5] }
  runs = first_run_sizes.filter_map(size => run_after(bands, size))
  Guesser { color: seen[seen.size - 1], length, runs }
}

// Returns none if some run would have a color twice.
fn run_after(bands: [Color], first_run_size: Size) -> Run? {
  var run = Run { unused: copy Color.all, bands_left: first_run_size }
  for color in bands {
    if run.bands_left == 0 {
      run = Run { unused: copy Color.all, bands_left: Color.all.size }
    }

    run.unused.remove(try run.unused.find(color))
    run.bands_left -= 1
  }

  run
}

// Returns `count` stitches that might follow the ones that were seen.
pub fn Guesser.guess(self, edit rng: Rng, count: Size) -> List<Color> {
  var colors = List<Color>()
  colors.reserve(count)
  if @length < longest_band {
    colors.grow_by(rng.between(max(@length, shortest_band), longest_band) - @length, @color)
  }

  if rng.choice(@runs) is some(run) {
    var unused = copy run.unused
    rng.shuffle(edit unused)
    for color in unused.first_items(run.bands_left) { add_band(edit colors, edit rng, color) }
  }

  var order: List<Color> = copy Color.all
  while colors.size < count {
    rng.shuffle(edit order)
    if order[0] == (colors.last() else @color) { order.swap(0, rng.between(1, order.size - 1)) }
    for color in order { add_band(edit colors, edit rng, color) }
  }

  colors.truncate(count)
  colors
}

fn add_band(edit colors: List<Color>, edit rng: Rng, color: Color) {
  colors.grow_by(rng.between(shortest_band, longest_band), color)
}
