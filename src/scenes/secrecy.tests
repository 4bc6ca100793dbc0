// Neither a player nor the computer learns anything that the rules hide from them.
import random
import server/scenarios
import ../dice
import ../model { Model }
import ./clients { connect, pair_up, receive, send, solo_line, type_line, with_server }
import ./deals { dealt_by, with_dice }
import ./transcripts { rival_moves_in, strand_in, stripes_in }
import ./whole_duels { random_move }

// Any two draws may agree by chance, so this counts how often they do. A mitten's stripe allows one
// of 5 colors, and the others allow one of 10 sets of colors.
test "a player's patterns are no guide to their rival's, or to the next duel's" with scenarios {
  with_server(() => {
    connect(["ann", "bob"])
    var strands = Set<Text>(), hands = List<List<Text>>()
    for _ in 0..60 {
      hands += pair_up().map(stripes_in)
      strands.add(strand_in(send("bob", "resign\n")))
      _ = receive("ann")
    }

    expect strands.size == 60
    expect Set.of(hands).size >= 118  // There are about 1.3 million.
    for mine in 0..7 {
      expect Set.of(hands.map(hand => hand[mine])).size == if mine < 2 { 5 } else { 10 }
      for theirs in 0..7 {
        expect hands.chunks(2).list().count(pair => pair[0][mine] == pair[1][theirs]) < 30
      }
    }
  })
}

// What's typed in a duel that stops just short of its end: careful moves, so that stripes score,
// among random ones, refused ones and every command that doesn't end it.
fn script_for(take model: Model, seed: Int) -> List<(Int, Text)> {
  others = ["look", "color on", "color off", "rules", "help", "play", "purl", "say Hi"]
  var rng = random.new(seed), script = List<(Int, Text)>()
  loop {
    if rng.below(6) == 0 { script.push((rng.below(2), others[rng.below(others.size)])) }
    (player, line) = if rng.below(2) == 0 {
      model.careful_move()
    } else {
      (rng.below(2), random_move(edit rng))
    }

    _ = model.play(player, line)
    if model.left() == 0 { return script }
    script.push((player, line))
  }
}

// What each player is meant to know at the start, and after each line of the script.
fn knowledge_during(take model: Model, script: [(Int, Text)]) -> List<List<Text>> {
  var known: List<List<Text>> = [[model.known_to(0), model.known_to(1)]]
  for (player, line) in script {
    if ["knit", "wind", "unravel"].any(verb => line.starts_with(verb)) {
      _ = model.play(player, line)
    }

    known.push([model.known_to(0), model.known_to(1)])
  }

  known
}

// What each player hears at the start, and after each line of the script.
fn heard_during(seed: Int, changed_draw: Int?, script: [(Int, Text)]) -> List<List<Text>> {
  var heard = List<List<Text>>()
  with_dice(seed, changed_draw, () => {
    heard.push(pair_up())
    for (player, line) in script { heard.push(type_line(player, line).heard) }
  })

  heard
}

// The same lines are typed in many deals, each one draw away from the first. A player has to hear
// the very same bytes in both, right up to the moment when the rules let them see a difference.
test "nothing that a player hears depends on hidden yarn or their rival's patterns" with scenarios {
  set_time_limit(120s)
  seed = each(1, 2)
  first = dealt_by(seed, none)
  script = script_for(first, seed)
  known = knowledge_during(first, script)
  heard = heard_during(seed, none, script)

  // For each player, the deals whose difference stayed hidden to the end of the script.
  var hidden_yarn = [0, 0], hidden_patterns = [0, 0]
  for draw in 0..dice.max_draws {
    other = dealt_by(seed, draw)
    other_known = knowledge_during(other, script)
    other_heard = heard_during(seed, draw, script)
    for player in 0..2 {
      var at = 0
      while at < known.size and known[at][player] == other_known[at][player] {
        expect heard[at][player] == other_heard[at][player]
        at += 1
      }

      if at < known.size { continue }
      hidden_yarn[player] += Int(other.strand() != first.strand())
      hidden_patterns[player] += Int(other.stripes(1 - player) != first.stripes(1 - player))
    }
  }

  expect hidden_yarn.all(count => count > 0) and hidden_patterns.all(count => count > 0)
}

// Each of the computer's moves, and what it was meant to know as it made it, against a player who
// always winds off three stitches.
fn computer_turns(level: Str, player: Int, changed_draw: Int?) -> List<(Text, Text)> {
  var model = dealt_by(1, changed_draw), heard = "", turns = List<(Text, Text)>()
  with_dice(1, changed_draw, () => {
    heard = send("ann", solo_line(level, player) + "wind 3\n".repeat(40))
  })

  for at, move in rival_moves_in(heard) {
    if at > 0 or player == 0 { expect model.play(player, "wind 3") is none }
    turns.push((move, model.known_to(1 - player)))
    expect model.play(1 - player, move) is none
  }

  turns
}

// The computer plays many deals, each one draw away from the first. It has to make the same moves
// in both, until it's shown a difference.
test "the computer's moves don't depend on hidden yarn or the player's patterns" with scenarios {
  set_time_limit(120s)
  level = each("easy", "hard")
  player = each(0, 1)
  first = dealt_by(1, none)
  turns = computer_turns(level, player, none)

  // The deals whose difference stayed hidden to the end, and those in which it changed a move.
  var hidden_yarn = 0, hidden_patterns = 0, noticed = 0
  for draw in 0..dice.max_draws {
    other = dealt_by(1, draw)
    other_turns = computer_turns(level, player, draw)
    var at = 0
    while at < turns.size and turns[at].1 == other_turns[at].1 {
      expect turns[at].0 == other_turns[at].0
      at += 1
    }

    noticed += Int(turns.map(turn => turn.0) != other_turns.map(turn => turn.0))
    if at < turns.size { continue }
    hidden_yarn += Int(other.strand() != first.strand())
    hidden_patterns += Int(other.stripes(player) != first.stripes(player))
  }

  expect hidden_yarn > 0 and hidden_patterns > 0 and noticed > 0
}
