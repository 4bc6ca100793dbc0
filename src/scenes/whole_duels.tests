// Whole duels, between people and against the computer, which have to agree with the model.
import random
import tasks
import server/scenarios
import ../model { Model }
import ./clients { Exchange, connect, pair_up, send, solo_line, type_line, with_server }
import ./deals { dealt_by, with_dice }
import ./expected { rivals_turn, verdict_end, waiting, your_turn }
import ./transcripts { marks_in, points_in, rival_moves_in, strand_in, stripes_in }

pub fn random_move(edit rng: random.Rng) -> Text {
  match rng.below(12) {
    0 => "unravel {rng.below(if rng.below(2) == 0 { 5 } else { 15 })}"
    1..=6 => "wind {rng.below(8)}"
    else => "knit {["mitten", "hat", "scarf"][rng.below(3)]}"
  }
}

// Both players type moves at random, in turn or not, until the ends meet.
fn play_at_random(seed: Int) -> List<Exchange> {
  var rng = random.new(seed), exchanges = List<Exchange>()
  loop {
    exchange = type_line(rng.below(2), random_move(edit rng))
    exchanges.push(exchange)
    if exchange.heard[0].contains("The ends meet!") { return exchanges }
  }
}

// Replays a whole duel in the model, and returns the two scores.
fn check_duel(opening: [Text], exchanges: [Exchange]) -> List<Int> {
  stripes = opening.map(stripes_in)
  endings = exchanges[exchanges.size - 1].heard
  expect strand_in(endings[0]).size == 180 and strand_in(endings[0]) == strand_in(endings[1])

  var model = Model(strand_in(endings[0]), stripes)
  for exchange in exchanges { check_exchange(edit model, exchange, stripes) }
  expect model.left() == 0

  winner = if model.score(0) > model.score(1) { 0 } else { 1 }
  how = if model.score(0) == model.score(1) { ", since a tie goes to the center" } else { "" }
  for player, text in endings {
    verdict = if player == winner { "You win" } else { "Your rival wins" }
    expect text.contains(
      "You {model.score(player)}, rival {model.score(1 - player)}. {verdict}{how}!"
    )
    expect text.contains(" {180 - model.waste()} in garments + {model.waste()} in waste + 0 in")
    expect marks_in(text) == model.marks(player)
    expect stripes_in(text) == stripes[player] + stripes[1 - player]
  }

  [model.score(0), model.score(1)]
}

fn check_exchange(edit model: Model, exchange: Exchange, stripes: [List<Text>]) {
  mover = exchange.player
  rival = 1 - mover
  reply = exchange.heard[mover]
  news = exchange.heard[rival]
  if model.play(mover, exchange.line) is some(refusal) {
    expect reply == "{refusal}\n" and news == ""
    return
  }

  // Both are told which move it was. The mover is shown the stripes that it may have changed.
  [verb, argument] = exchange.line.words().list() else panic("a move has two words")
  for text in [reply, news] {
    announcement = text.trim_start().cut('\n').0
    expect announcement.contains(" {verb}") and announcement.contains(" {argument}")
  }

  if model.left() == 0 { return }
  (first, end) = match argument {
    "mitten" => (0, 2)
    "hat" => (2, 5)
    "scarf" => (5, 7)
    else => if verb == "unravel" { (0, 7) } else { (0, 0) }
  }

  expect stripes_in(reply) == stripes[mover][first..end]
  expect stripes_in(news) == stripes[rival]
  expect points_in(news) == model.score(rival)
  expect news.contains(
    "You {model.score(rival)}, rival {model.score(mover)}. {model.left()} stitch"
  )
  expect news.contains(" in the ball. {model.unravels_left(rival)} unravel")

  unseen = if model.left() > 6 { "???" } else { "" }
  expect reply.ends_with("Your end: {model.ahead(mover)}{unseen}\n{rivals_turn}")
  expect news.contains("Your end: {model.ahead(rival)}{unseen}\nYour turn: ")
}

// The strand is a secret until the end, so each duel is played first, and then replayed in the
// model.
test "all that both players hear in a whole duel fits the strand that's laid out" with scenarios {
  with_server(() => {
    connect(["ann", "bob"])
    var points = 0
    for seed in 0..12 {
      opening = pair_up()
      points += check_duel(opening, play_at_random(seed)).sum()
    }

    expect points > 0
  })
}

// Random moves score only a few points, so these players know the whole deal.
test "the high scores of careful play are the model's too" with scenarios {
  var scores = List<Int>()
  for seed in 0..6 {
    var model = dealt_by(seed, none)
    with_dice(seed, none, () => {
      opening = pair_up()
      var exchanges = List<Exchange>()
      while model.left() > 0 {
        (player, line) = model.careful_move()
        expect model.play(player, line) is none
        exchanges.push(type_line(player, line))
      }

      scores += check_duel(opening, exchanges)
    })
  }

  expect scores.any(score => score > 40)
}

// Plays the computer's one move in the model, and checks the board that the player is then shown.
fn check_answer(edit model: Model, level: Str, player: Int, heard: Str) {
  [move] = rival_moves_in(heard) else panic("the computer makes exactly one move")
  if level == "easy" { expect move == model.easy_move() }
  expect model.play(1 - player, move) is none
  if model.left() == 0 { return }

  board = heard.split_text("\nYour rival ").list().last() else panic("there's no board")
  unseen = if model.left() > 6 { "???" } else { "" }
  expect board.contains(
    "You {model.score(player)}, rival {model.score(1 - player)}. {model.left()} "
  )
  expect stripes_in(board) == model.stripes(player)
  expect board.ends_with("Your end: {model.ahead(player)}{unseen}\n{your_turn}")
}

// The player mixes careful moves with random ones, some of which are refused.
test "a whole solo duel has the deal, the rules and the ending of any other" with scenarios {
  level = each("easy", "hard")
  player = each(0, 1)
  for seed in 0..6 {
    var model = dealt_by(seed, none), rng = random.new(seed)
    with_dice(seed, none, () => {
      var heard = send("ann", solo_line(level, player))
      if player == 1 { check_answer(edit model, level, player, heard) }
      while model.left() > 0 {
        line = if rng.below(6) < seed { model.careful_move().1 } else { random_move(edit rng) }
        heard = send("ann", "{line}\n")
        if model.play(player, line) is some(refusal) {
          expect heard == "{refusal}\n"
        } else if model.left() > 0 {
          check_answer(edit model, level, player, heard)
        } else {
          expect rival_moves_in(heard).is_empty()
        }
      }

      winner = if model.score(0) > model.score(1) { 0 } else { 1 }
      verdict = if player == winner { "You win" } else { "Your rival wins" }
      expect heard.contains("You {model.score(player)}, rival {model.score(1 - player)}. {verdict}")
      expect strand_in(heard) == model.strand()
      expect marks_in(heard) == model.marks(player)
    })
  }
}

test "a hundred solo duels all end, and two people beside them hear only their own" with scenarios {
  set_time_limit(120s)
  with_server(() => {
    connect(["ann", "bob", "cat"])
    expect send("cat", "play wool\n") == waiting
    opening = pair_up()
    (exchanges, solos) = tasks.all(
      () => play_at_random(1),
      () => tasks.map_index(100, number => {
        name = "solo-{number}"
        var heard = send(name, solo_line("hard", number % 2))
        while not heard.contains("The ends meet!") {
          expect heard.ends_with(your_turn)
          heard = send(name, "wind {if heard.contains("???\nYour turn") { 6 } else { 1 }}\n")
        }

        heard
      }),
    )

    _ = check_duel(opening, exchanges)
    expect Set.of(solos.map(strand_in)).size == 100
    expect solos.all(heard => heard.ends_with(verdict_end))
    expect send("cat", "look\n") == waiting
  })
}
