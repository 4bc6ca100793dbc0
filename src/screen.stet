// All the words that a player reads.
import ./hall { Notice }

pub const welcome = """
  ONE BALL, TWO KNITTERS
  Type `play` to meet a rival, or `help` to learn how.

  """

pub const help = """
  play [WORD]    duel the next player who types the same
  help           show this
  quit           leave

  """

pub const not_a_command = "That isn't a command. Type `help` for the list.\n"

pub fn notice_text(notice: Notice) -> Text {
  match notice {
    :waiting => "Waiting for a rival...\n"
    :paired => "You have a rival.\n"
  }
}
