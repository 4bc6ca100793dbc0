import ./pattern { Pattern }
import ./yarn { Color, Garment }

// Reads colors by their letters, as in "RRG".
pub fn colors(letters: Str) -> List<Color> {
  letters.char_list().map(letter => {
    Color.all.first_where(color => color.letter == letter) else panic("that isn't a color")
  })
}

// Reads a pattern by its stripes' letters, as in "RY GB RP".
pub fn pattern_of(garment: Garment, stripes: Str) -> Pattern {
  Pattern { garment, stripes: stripes.words().map(colors) }
}
