test "a strand is made of bands of 3 to 8 stitches, with every color in each run of five" {
  for _ in 0..200 {
    colors = dye_strand()
    bands = colors.chunks_by(color => color).map(band => (band[0], band.size))
    expect colors.size == 180
    expect bands.all(((_, length)) => length <= 8)
    expect bands[..bands.size - 1].all(((_, length)) => length >= 3)  // The last one is cut short.
    for run in bands.chunks(5) { expect Set.of(run.map(band => band.0)).size == run.size }
  }
}

// Yarn that's out of sight is only a secret if it can't be guessed.
test "the first band may have any color and length, and be followed by any other color" {
  var starts = Set<(Color, Int, Color)>()
  for _ in 0..3000 {
    bands = dye_strand().chunks_by(color => color).map(band => (band[0], band.size))
    starts.add((bands[0].0, bands[0].1, bands[1].0))
  }

  expect starts.size == 5 * 6 * 4
}

test "there's a pattern for each garment, and its stripes all differ" {
  for _ in 0..200 {
    patterns = draw_patterns()
    expect patterns.map(pattern => pattern.garment) == [:mitten, :hat, :scarf]
    counts = patterns.map(pattern => pattern.stripes.map(allowed => Set.of(allowed).size))
    expect counts == [[1, 1], [2, 2, 2], [3, 3]]
    for pattern in patterns { expect Set.of(pattern.stripes).size == pattern.stripes.size }
  }
}

test "deals differ" {
  expect dye_strand() != dye_strand()
  expect draw_patterns() != draw_patterns()
}
