// Helpers for scenes that have to know the deal, or have it dealt again.
import server/scenarios
import ../dice { Dice }
import ../main
import ../model { Model }
import ./clients { connect, pair_up, server_settings, type_line }
import ./transcripts { strand_in, stripes_in }

// Runs the real main, which takes its draws from these dice.
pub fn with_dice(seed: Int, changed_draw: Int?, scenario: fn()) {
  scenarios.run(
    () => with Random = Dice { seed, changed_draw } { main.main() },
    settings: server_settings,
    () => {
      connect(["ann", "bob"])
      scenario()
    },
  )
}

// Finds out what these dice deal, by resigning at once.
pub fn dealt_by(seed: Int, changed_draw: Int?) -> Model {
  var stripes = List<List<Text>>(), strand = ""
  with_dice(seed, changed_draw, () => {
    stripes = pair_up().map(stripes_in)
    strand = strand_in(type_line(0, "resign").heard[0])
  })

  Model(strand, stripes)
}
