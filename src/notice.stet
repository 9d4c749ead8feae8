// A passing message for the status line.
import ./scape { Refusal }

pub type Message =
  | refused(Refusal)
  | jar_empty
  | hand_shown
  | taken_back
  | nothing_to_take_back
  | quit_question

pub fn Message.words(self) -> Str {
  match self {
    :refused(refusal) => refusal.message
    :jar_empty => "That was all of today's food. There's more at 08:00."
    :hand_shown => "Here's your hand. Press the key again."
    :taken_back => "Taken back."
    :nothing_to_take_back => "There's nothing to take back."
    :quit_question => "Nothing is saved. Press q again to quit."
  }
}

// `number` goes up each time that a message is given, so a repeat can be told from the one before.
pub type Notice { pub readonly message: Message? = none, pub readonly number: Size = 0 }

pub fn Notice.new() -> Notice { Notice {} }

pub fn Notice.say(edit self, message: Message) {
  @message = message
  @number += 1
}

pub fn Notice.clear(edit self) { @message = none }
