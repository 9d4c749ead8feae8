// The page that explains the game.
part of panels

const keys_explained = [
  ("← →", "move your hand (Shift: faster)", "o", "show who claims what"),
  ("Space", "lift a rock, or set it down", "w", "show the trouble map"),
  ("t", "turn a rock around", "d", "diary (Tab, 1 to 0)"),
  ("p", "plant, or pull up a plant", "s", "speed up"),
  ("f", "drop a pinch of food", "z", "pause"),
  ("u", "take back your last move", "q", "quit"),
]

pub fn help_page() {
  kind_line(:brutus, "Cichlids claim the water that they can see from a cave.")
  kind_line(:pip, "Tetras school, and get to the food first.")
  kind_line(:noodle, "Loaches hide in plants until the lights dim at 18:00.")
  ui.label("")
  ui.text(
    "A cichlid challenges only what it can see: any other cichlid, or anyone in its own water. "
      + "Rocks and plants block the view, but a cichlid that's boxed in turns nasty."
  )
  ui.label("")
  ui.text(
    "A day earns a ★ if every fish eats its fill (●●), every cichlid has room, and there are "
      + "no more than {most_chases} chases. Earn {days_to_win} in a row.",
    style: ink(gold),
  )
  ui.label("")
  for (key, does, other_key, other_does) in keys_explained {
    ui.styled_text(
      [
        plain(key + " ".repeat(7 - key.char_count())),
        inked(does.pad_end(34), gray),
        plain(other_key.pad_end(3)),
        inked(other_does, gray),
      ],
      wraps: false,
    )
  }

  ui.label("")
  ui.label("Press Space to play", align: :center)
}

fn kind_line(who: Who, text: Str) {
  body = picture.body(who)
  ui.styled_text([inked(body + " ".repeat(9 - body.char_count()), tint_of(who)), plain(text)])
}
