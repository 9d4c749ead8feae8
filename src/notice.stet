// A passing message for the status line.

// `number` goes up each time that a message is given, so a repeat can be told from the one before.
pub type Notice { pub readonly text: Text = "", pub readonly number: Size = 0 }

pub fn Notice.new() -> Notice { Notice {} }

pub fn Notice.is_empty(self) -> Bool { @text.is_empty() }

pub fn Notice.say(edit self, text: Str) {
  @text = text
  @number += 1
}

pub fn Notice.clear(edit self) { @text = "" }
