import ./helpers { colors }

// Every way in which 300 guesses go on from these stitches.
fn guesses_after(seen: Str, end: End, count: Size) -> List<Text> {
  guesser = Guesser(colors(seen), end)
  var rng = random.new(1), guesses = Set<Text>()
  for _ in 0..300 {
    guesses.add(guesser.guess(edit rng, count).map(color => "{color.letter}").join(""))
  }

  guesses.keys().sorted()
}

test "a band goes on to three stitches, and stops by eight" {
  expect guesses_after("RRRRRG", :outside, 2) == ["GG"]
  expect guesses_after("RRRGGG", :outside, 1) == ["B", "G", "P", "Y"]
  expect guesses_after("RRRRRRRR", :outside, 1) == ["B", "G", "P", "Y"]
}

test "a run ends in the color that it lacks, but from the center it may be hard to place" {
  expect guesses_after("RRRYYYGGGBBBBBBBB", :outside, 3) == ["PPP"]
  expect guesses_after("RRRYYYGGGBBBBBBBB", :center, 1) == ["G", "P", "R", "Y"]

  // These bands can only be the runs RY, RGBPY and GYBR.
  expect guesses_after("RYYYRRRGGGBBBPPPYYYGGGYYYBBBRRRRRRRR", :center, 3) == ["PPP"]
}

test "what's seen of a real strand and a guess at the rest are dyed as the rules say" {
  var rng = random.new(1)
  for seen in 6..=180 {
    strand = deal.dye_strand()
    for end in End.all {
      known = (if end == :outside { strand } else { strand.reversed() })[..seen]
      guesser = Guesser(known, end)
      expect not guesser.runs.is_empty()

      whole = known + guesser.guess(edit rng, 60)
      bands = whole.chunks_by(color => color).map(band => (band[0], band.size))
      expect whole.size == seen + 60 and bands.all(band => band.1 <= 8)
      if end == :center { continue }
      for run in bands.chunks(5) { expect Set.of(run.map(band => band.0)).size == run.size }
      if seen <= 172 { expect bands[..bands.size - 1].all(band => band.1 >= 3) }
    }
  }
}
