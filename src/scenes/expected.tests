// The server's lines that scenes on several subjects expect. They're written out here, and not
// taken from screen.stet, so that a slip there fails a test.

pub const waiting = "Waiting for a rival... Type `solo` to play the computer instead.\n"
pub const paired = "You have a rival, and you pull from the"
pub const your_turn = "Your turn: knit mitten|hat|scarf, wind 1-6, or unravel [N].\n"
pub const rivals_turn = "It's your rival's turn.\n"
pub const verdict_end = "! Type `play` for another duel.\n"
pub const goodbye = "The server is shutting down. Goodbye.\n"

pub const not_a_command = "That isn't a command. Type `help` for the list.\n"
pub const not_in_a_duel = "You aren't in a duel. Type `play` to find one.\n"
pub const finish_first = "Finish this duel first, or `resign`.\n"
pub const bad_wind = "You can wind off 1 to 6 stitches.\n"
pub const not_passed_on = "Your rival isn't listening just now, so that wasn't passed on.\n"
