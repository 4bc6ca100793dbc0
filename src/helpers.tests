import ./yarn { Color }

// Reads colors by their letters, as in "RRG".
pub fn colors(letters: Str) -> List<Color> {
  letters.char_list().map(letter => {
    Color.all.first_where(color => color.letter == letter) else panic("that isn't a color")
  })
}
