// The rules of one duel. Its fields are private, because they hold what the knitters mustn't see.
import ./pattern { Pattern, points_earned }
import ./strand { Stitch, Strand, Tally, ball_from, has_pulled, has_unraveled }
import ./yarn { Color, End, Garment, Piece, other, rows_of }

pub const sight = 6  // shorter than a scarf's row, so that one is always a gamble
pub const max_wind = 6
pub const unravels_per_duel = 3

pub type Move = knit(Garment) | wind(stitches: Int) | unravel(pieces: Int)

pub type Refusal =
  | duel_is_over
  | not_your_turn
  | garment_is_finished
  | too_little_yarn
  | bad_wind_length
  | no_unravels_left
  | bad_piece_count

data Knitter { patterns: List<Pattern>, unravels_left: Size = unravels_per_duel }

pub type Duel {
  strand: Strand,
  outside: Knitter,
  center: Knitter,
  turn: End = :outside,
  forfeited_by: End? = none,
}
  // The strand and the patterns stay the ones that were dealt.
  claim every method {
    @strand.original == old @strand.original
      and @outside.patterns == old @outside.patterns
      and @center.patterns == old @center.patterns
  }

pub fn Duel.new(colors: [Color], outside: [Pattern], center: [Pattern]) -> Duel {
  claim result.strand.original == colors and result.strand.ball == colors
  claim result.outside == Knitter { patterns: outside, unravels_left: 3 }
  claim result.center == Knitter { patterns: center, unravels_left: 3 }
  claim result.turn == :outside and result.forfeited_by is none

  Duel {
    strand: Strand.new(colors),
    outside: Knitter { patterns: copy outside },
    center: Knitter { patterns: copy center },
  }
}

fn Duel.knitter(self, end: End) -> read Knitter {
  claim (end == :outside and result == @outside) or (end == :center and result == @center)

  if end == :outside { @outside } else { @center }
}

pub fn Duel.whose_turn(self) -> End { @turn }

pub fn Duel.is_over(self) -> Bool { @strand.ball.is_empty() or @forfeited_by is not none }

// Returns none if the move is allowed. A row that doesn't match is allowed, so a refusal says
// nothing about colors that are out of sight.
fn Duel.refusal(self, end: End, move: Move) -> Refusal? {
  if @is_over() { return :duel_is_over }
  if end != @turn { return :not_your_turn }

  pieces = @strand.pieces(end)
  left = @strand.ball.size
  match move {
    :knit(garment) if rows_of(pieces, garment).size >= garment.row_count() => :garment_is_finished
    :knit(garment) if garment.width > left => :too_little_yarn
    :wind(stitches) if not 1 <= stitches <= max_wind => :bad_wind_length
    :wind(stitches) if stitches > left => :too_little_yarn
    :unravel(_) if @knitter(end).unravels_left == 0 => :no_unravels_left
    :unravel(count) if not 1 <= count <= pieces.size => :bad_piece_count
    else => none
  }
}

// The claims below have their own copy of README.md's numbers, so that a slip in a constant can't
// change a rule along with the code.
spec fn row_width(garment: Garment) -> Int {
  match garment {
    :mitten => 3
    :hat => 4
    :scarf => 8
  }
}

spec fn is_allowed(duel: Duel, end: End, move: Move) -> Bool {
  pieces = duel.strand.pieces(end)
  left = duel.strand.ball.size
  fits = match move {
    :knit(garment) => {
      rows = pieces.count(piece => piece.purpose == :row(garment))
      row_width(garment) <= left and rows < if garment == :hat { 6 } else { 4 }
    }
    :wind(stitches) => 1 <= stitches <= min(6, left)
    :unravel(count) => 1 <= count <= pieces.size and duel.knitter(end).unravels_left > 0
  }

  fits and end == duel.turn and left > 0 and duel.forfeited_by is none
}

// No one move can empty the ball.
pub spec fn has_yarn_to_spare(duel: Duel) -> Bool { duel.strand.ball.size > 8 }

// No duel can go on for more moves than this.
spec fn moves_left(duel: Duel) -> Int {
  unravels = duel.outside.unravels_left + duel.center.unravels_left
  duel.strand.ball.size + unravels * (duel.strand.original.size + 1)
}

pub fn Duel.play(edit self, end: End, move: Move) fails Refusal {
  // The knitters take turns, and a refused move changes nothing.
  claim if succeeds {
    end == old @turn and @turn != end and not (old self).is_over()
  }

  claim if fails { self == old self }

  // A move is refused just when the rules don't allow it.
  claim succeeds == is_allowed(old self, end, move)

  // It does the move that was asked for. Only unraveling uses up an unravel, and no move forfeits.
  claim if succeeds {
    match move {
      :knit(garment) => has_pulled(old @strand, @strand, end, :row(garment), row_width(garment))
      :wind(stitches) => has_pulled(old @strand, @strand, end, :waste, stitches)
      :unravel(count) => has_unraveled(old @strand, @strand, end, count)
    }
  }

  claim @knitter(end).unravels_left
    == (old self).knitter(end).unravels_left - Int(succeeds and move is :unravel(_))
  claim @forfeited_by == old @forfeited_by

  // Nobody touches their rival's work.
  claim @strand.pieces(other(end)) == (old @strand).pieces(other(end))
  claim @knitter(other(end)) == (old self).knitter(other(end))

  // A knitter always has a move, and every move brings the end closer.
  claim if end == old @turn and not (old self).is_over() and move == :wind(1) { succeeds }
  claim if succeeds { 0 <= moves_left(self) < moves_left(old self) }

  claim if has_yarn_to_spare(old self) and succeeds { not @is_over() }

  if @refusal(end, move) is some(reason) { fail reason }
  match move {
    :knit(garment) => @strand.pull(end, :row(garment), garment.width)
    :wind(stitches) => @strand.pull(end, :waste, stitches)
    :unravel(count) => {
      @strand.unravel(end, count)
      edit knitter = if end == :outside { @outside } else { @center }
      knitter.unravels_left -= 1
    }
  }

  @turn = other(end)
}

pub type Attempt = played(Duel) | refused(Refusal)

// What would come of a move. This is for claims, which can't call `play` since it edits the duel.
pub fn Duel.after(self, end: End, move: Move) -> Attempt {
  claim never panics
  claim terminates

  var next = copy self
  next.play(end, move) catch reason { return :refused(reason) }
  :played(next)
}

pub fn Duel.forfeit(edit self, end: End) {
  require not @is_over()
  claim self == Duel { ..old self, forfeited_by: end }

  @forfeited_by = end
}

// A knitter's total is what their own pieces earn against each of their own patterns.
spec fn total(duel: Duel, end: End) -> Int {
  match end {
    :outside => duel.outside.patterns.sum(design => points_earned(design, duel.strand.outside))
    :center => duel.center.patterns.sum(design => points_earned(design, duel.strand.center))
  }
}

fn Duel.score(self, end: End) -> Int {
  claim result == total(self, end)

  @knitter(end).patterns.sum(pattern => pattern.score(@strand.pieces(end)))
}

// All that one knitter may know while the duel goes on.
pub data View {
  is_my_turn: Bool,
  ahead: List<Color>,  // the stitches in sight, next first
  ball_size: Size,
  patterns: List<Pattern>,
  pieces: List<Piece>,
  unravels_left: Size,
  score: Int,
  rival_score: Int,
}

// Whether the rules allow this move, when it's this knitter's turn.
pub fn View.allows(self, move: Move) -> Bool {
  match move {
    :knit(garment) =>
      garment.width <= @ball_size and rows_of(@pieces, garment).size < garment.row_count()
    :wind(stitches) => 1 <= stitches <= min(max_wind, @ball_size)
    :unravel(count) => @unravels_left > 0 and 1 <= count <= @pieces.size
  }
}

pub fn Duel.view(self, end: End) -> View {
  claim never panics
  claim terminates
  claim result.ahead == ball_from(@strand, end)[..min(6, @strand.ball.size)]
  claim result.is_my_turn == (end == @turn) and result.ball_size == @strand.ball.size
  claim result.patterns == @knitter(end).patterns and result.pieces == @strand.pieces(end)
  claim result.unravels_left == @knitter(end).unravels_left
  claim result.score == total(self, end) and result.rival_score == total(self, other(end))

  View {
    is_my_turn: end == @turn,
    ahead: @strand.peek(end, sight),
    ball_size: @strand.ball.size,
    patterns: @knitter(end).patterns,
    pieces: @strand.pieces(end),
    unravels_left: @knitter(end).unravels_left,
    score: @score(end),
    rival_score: @score(other(end)),
  }
}

// Two duels look the same to a knitter, however they differ in the yarn that's out of sight, or in
// the rival's patterns and work, as long as the rival's score is the same.
pub proof fn view_hides_the_rest(a: Duel, b: Duel, end: End) {
  require a.turn == b.turn and a.strand.ball.size == b.strand.ball.size
  require a.knitter(end) == b.knitter(end) and a.strand.pieces(end) == b.strand.pieces(end)
  require ball_from(a.strand, end)[..min(6, a.strand.ball.size)]
    == ball_from(b.strand, end)[..min(6, b.strand.ball.size)]

  claim if total(a, other(end)) == total(b, other(end)) { a.view(end) == b.view(end) }
}

// Whether a move is refused, and why, follows from the knitter's own board. So trying moves tells
// them nothing new.
pub proof fn refusals_hide_the_rest(a: Duel, b: Duel, end: End, move: Move) {
  require not a.is_over() and not b.is_over() and a.view(end) == b.view(end)

  claim if a.after(end, move) is :refused(reason) { b.after(end, move) == :refused(reason) }
}

// A knitter whose turn it is can tell from their own board which moves will be played.
pub proof fn view_knows_the_rules(duel: Duel, end: End, move: Move) {
  require not duel.is_over() and duel.whose_turn() == end

  claim duel.view(end).allows(move) == (duel.after(end, move) is :played(_))
}

pub data Work { patterns: List<Pattern>, pieces: List<Piece>, score: Int }

// Everything about a duel that's over.
pub data Outcome { winner: End, outside: Work, center: Work, stitches: List<Stitch>, tally: Tally }

pub fn Outcome.work(self, end: End) -> read Work {
  claim (end == :outside and result == @outside) or (end == :center and result == @center)

  if end == :outside { @outside } else { @center }
}

pub fn Duel.outcome(self) -> Outcome? {
  claim never panics
  claim terminates

  // Nothing is given away until the ends meet or someone forfeits.
  claim (result is not none) == (@strand.ball.is_empty() or @forfeited_by is not none)

  claim if result is some(outcome) {
    outcome.stitches.map(stitch => stitch.color) == @strand.original
      and outcome.tally.garments + outcome.tally.waste + outcome.tally.ball == @strand.original.size
  }

  // Nobody wins by forfeiting, or with fewer points than a rival who stayed.
  claim if result is some(outcome) {
    loser = other(outcome.winner)
    @forfeited_by == loser
      or (@forfeited_by is none and total(self, outcome.winner) >= total(self, loser))
  }

  // A tie goes to the center.
  claim if result is some(outcome) and @forfeited_by is none {
    (outcome.winner == :outside) == (total(self, :outside) > total(self, :center))
  }

  // Each knitter is shown with their own patterns, pieces and score.
  claim if result is some(outcome) {
    every end: End {
      work = outcome.work(end)
      work.patterns == @knitter(end).patterns
        and work.pieces == @strand.pieces(end)
        and work.score == total(self, end)
    }
  }

  if not @is_over() { return none }
  outside = @work(:outside)
  center = @work(:center)
  winner: End = match @forfeited_by {
    some(end) => other(end)
    // A tie goes to the center, to make up for moving second.
    none => if outside.score > center.score { :outside } else { :center }
  }

  Outcome { winner, outside, center, stitches: @strand.lay_out(), tally: @strand.tally() }
}

fn Duel.work(self, end: End) -> Work {
  Work { patterns: @knitter(end).patterns, pieces: @strand.pieces(end), score: @score(end) }
}
