// Loaded dice, so that a test can have the server deal the same duel again, or one that differs in
// a single draw. They know nothing of how the deal uses its draws.
import random

pub const max_draws = 120  // enough for one deal

pub shared type Dice { pub seed: Int, pub changed_draw: Int? = none, pub draws: Int = 0 }

pub Dice is Random {
  fn below(edit self, n: Int) -> Int {
    if n <= 0 { return 0 }
    if @draws == max_draws { panic("a test that changes each draw would miss this one") }
    var rng = random.new(@seed * 1000 + @draws)
    nudge = Int(@changed_draw == @draws)
    @draws += 1
    (rng.below(n) + nudge) % n
  }

  forward bytes
}
