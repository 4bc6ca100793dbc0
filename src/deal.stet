// Dyes the yarn and draws the patterns for a new duel. Both are secrets, so they come straight from
// the Random port and not from a seed.
import ./pattern { Pattern }
import ./yarn { Color, Garment }

pub const strand_length = 180
pub const shortest_band = 3
pub const longest_band = 8

// Each run of five bands has every color once, so no pattern is starved of a color, and a knitter
// who remembers the last few bands can guess at the next.
pub fn dye_strand() -> List<Color> {
  claim result.size == strand_length

  var colors = List<Color>()
  while colors.size < strand_length {
    var run = draw_colors(Color.all.size)
    if colors.last() == run[0] { run.reverse() }  // Two bands mustn't merge into a longer one.
    for color in run {
      colors.grow_by(shortest_band + Random.below(longest_band - shortest_band + 1), color)
    }
  }

  colors.truncate(strand_length)
  colors
}

// One knitter's patterns. Everyone's have the same shapes and points, and only the colors differ.
pub fn draw_patterns() -> List<Pattern> {
  Garment.all.map(garment => {
    var stripes = List<List<Color>>()
    while stripes.size < garment.stripe_count {
      allowed = draw_colors(garment.color_count).sorted_by(color => Int(color))
      if not stripes.has(allowed) { stripes.push(allowed) }
    }

    Pattern { garment, stripes }
  })
}

// Returns `count` different colors, in a random order.
fn draw_colors(count: Size) -> List<Color> {
  require count <= Color.all.size

  var left: List<Color> = copy Color.all, drawn = List<Color>()
  for _ in 0..count { drawn.push(left.remove(Random.below(left.size))) }
  drawn
}
