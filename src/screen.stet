// Puts a player's notices into words.
import ./board { Ink }
import ./deal
import ./duel { Move, Outcome, Refusal, View }
import ./hall { Ending, Notice }
import ./pattern
import ./yarn { Color, End, Garment }

pub const welcome = """
  ONE BALL, TWO KNITTERS
  Type `play` to meet a rival, `rules` to learn the game, or `help` for commands.
  To play the computer, type `solo`.
  In a terminal, `color on` shows the yarn in color.

  """

pub const help = """
  play [WORD]    duel the next player who types the same
  solo [easy|hard] [outside|center]
                 duel the computer, pulling from the end that you name
  knit GARMENT   knit the next row of your mitten, hat or scarf
  wind N         wind off N stitches as waste
  unravel [N]    put your newest piece, or N of them, back on the ball
  say TEXT       pass a remark to your rival
  look           show your board again
  resign         give up this duel
  color on|off   show the yarn in color, if your terminal can
  rules          explain the game
  help           show this
  quit           leave

  """

pub fn rules() -> Text {
  """
    You and a rival share one ball of striped yarn, {deal.strand_length} stitches long. One of
    you pulls from the outside, and the other from the center. You see only the
    next {duel.sight} stitches at your own end, a letter for each:
      {Color.all.map(color => "{color.letter} {color.name}").join("   ")}

    The yarn is dyed in bands of {deal.shortest_band} to {deal.longest_band} stitches, though the one at the center
    may be cut shorter. Counting from the outside, each run of five bands has
    every color once. No two bands in a row are the same color.

    On your turn, knit a row, wind off up to {duel.max_wind} stitches as waste, or unravel.
    Unraveling puts your newest pieces, rows or waste, back on the ball just as
    they were. You may do it {duel.unravels_per_duel} times, and take back any number each time.

    Your patterns are secret. A stripe is {yarn.rows_per_stripe} rows, and scores if every stitch has
    one of the colors in its [brackets]. A wrong stitch shows in lower case.
    {Garment.all.map(garment => garment_text(garment)).join("\n")}
    A garment whose stripes all score earns {pattern.garment_bonus} more. A scarf's row is longer than
    you can see, so it's always a gamble.

    When the ends meet, the higher score wins. A tie goes to the center, who
    moves second.

    """
}

fn garment_text(garment: Garment) -> Text {
  shape = "{garment.width} stitches a row, {garment.stripe_count} stripes"
  "  {garment.name.pad_end(6)}  {shape}, {garment.points} points a stripe"
}

pub const not_a_command = "That isn't a command. Type `help` for the list.\n"

pub fn notice_text(ink: Ink, notice: Notice) -> Text {
  match notice {
    :waiting => "Waiting for a rival... Type `solo` to play the computer instead.\n"
    :started(end, level, view) => {
      rival = if level is some(known) { "a rival, the {known.name} computer" } else { "a rival" }
      clock = "A turn may take {hall.minutes_per_turn} minutes."
      "\nYou have {rival}, and you pull from the {end.name}. {clock}\n{turn_text(ink, view)}"
    }
    :you_moved(move, view) => "{own_move_text(move)}\n{result_text(ink, move, view)}"
    :rival_moved(move, view) => "\n{rival_move_text(move)}\n{turn_text(ink, view)}"
    :looked(view) => turn_text(ink, view)
    :you_said(remark) => "You say: {remark}\n"
    :rival_said(remark) => split_remark(remark).map(part => "Your rival says: {part}\n").join("")
    :ended(end, ending, outcome) => outcome_text(ink, end, ending, outcome)
    :someone_is_waiting => "Someone is waiting for a rival. Type `play` to meet them.\n"
    :refused(reason) => "{refusal_text(reason)}\n"
    :not_in_a_duel => "You aren't in a duel. Type `play` to find one.\n"
    :already_in_a_duel => "Finish this duel first, or `resign`.\n"
    :computer_does_not_chat => "The computer doesn't chat.\n"
    :not_passed_on => "Your rival isn't listening just now, so that wasn't passed on.\n"
    :said_enough => "You've said enough for this turn, so that wasn't passed on.\n"
  }
}

const max_part_size = 60

// If a terminal had to wrap a remark, what's on the next row could pass for the server's own line.
// No character takes more columns than bytes, so a part fits in 80 with the words before it.
fn split_remark(remark: Str) -> List<Text> {
  claim every part in result { part.size <= 60 }
  claim result.join("") == remark

  var parts = List<Text>(), rest = remark
  while rest.size > max_part_size {
    most = rest.first_bytes(max_part_size)
    size = if most.find_last(' ') is some(space) { space + 1 } else { most.size }
    parts.push(rest[..size])
    rest = rest[size..]
  }

  parts.push(rest)
  parts
}

// The board, and whose turn it is. After the last move there's neither, since the outcome follows.
fn turn_text(ink: Ink, view: View) -> Text {
  if view.ball_size == 0 { return "" }
  if not view.is_my_turn {
    return "{board.draw_view(ink, view)}It's your rival's turn.\n"
  }

  choices = "knit mitten|hat|scarf, wind 1-{duel.max_wind}, or unravel [N]"
  "{board.draw_view(ink, view)}Your turn: {choices}.\n"
}

// Just the part of the board that the player's own move may have changed.
fn result_text(ink: Ink, move: Move, view: View) -> Text {
  if view.ball_size == 0 { return "" }
  changed = view.patterns.filter(each => move == :knit(each.garment) or move is :unravel(_))
  garments = board.draw_garments(ink, changed, view.pieces)
  "{garments}{board.draw_end(ink, view)}It's your rival's turn.\n"
}

fn own_move_text(move: Move) -> Text {
  match move {
    :knit(garment) => "You knit a row of your {garment.name}."
    :wind(count) => "You wind off {count.with_noun("stitch", "stitches")}."
    :unravel(count) => "You unravel {count.with_noun("piece", "pieces")}."
  }
}

fn rival_move_text(move: Move) -> Text {
  match move {
    :knit(garment) => "Your rival knits a row of their {garment.name}."
    :wind(count) => "Your rival winds off {count.with_noun("stitch", "stitches")}."
    :unravel(count) => "Your rival unravels {count.with_noun("piece", "pieces")}."
  }
}

fn refusal_text(reason: Refusal) -> Text {
  match reason {
    :duel_is_over => "The duel is over."
    :not_your_turn => "It's your rival's turn."
    :garment_is_finished => "That garment is finished."
    :too_little_yarn => "There isn't that much yarn in the ball."
    :bad_wind_length => "You can wind off 1 to {duel.max_wind} stitches."
    :no_unravels_left => "You have no unravels left."
    :bad_piece_count => "You can unravel from one piece up to as many as you've pulled."
  }
}

fn outcome_text(ink: Ink, end: End, ending: Ending, outcome: Outcome) -> Text {
  has_won = outcome.winner == end
  mine = outcome.work(end).score
  theirs = outcome.work(yarn.other(end)).score
  verdict = if has_won { "You win" } else { "Your rival wins" }
  how = if ending != :ends_met {
    " by forfeit"
  } else if mine == theirs {
    ", since a tie goes to the center"
  } else {
    ""
  }

  "\n{ending_text(ending, has_won)} {board.draw_outcome(ink, outcome, end)}\n"
    + "You {mine}, rival {theirs}. {verdict}{how}! Type `play` for another duel.\n"
}

table ending_text(ending: Ending, has_won: Bool) -> Str {
  :ends_met    | _     => "The ends meet!"
  :resigned    | true  => "Your rival resigns."
  :resigned    | false => "You resign."
  :left        | true  => "Your rival has left."
  :left        | false => "You have left."
  :out_of_time | true  => "Your rival is out of time."
  :out_of_time | false => "You are out of time."
}
