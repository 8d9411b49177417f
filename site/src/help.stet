import widgets/shortcuts { Command }
import ./attempt { Way }
import ./ledger { Grade }
import ./sheet { Sheet }

pub type Shortcut = turn(Way) | start_over | hint | tray | help

pub const commands: List<Command<Shortcut>> = [
  Command { id: Shortcut.turn(:clockwise), label: "Turn the key a notch clockwise", keys: "d" },
  Command { id: Shortcut.turn(:back), label: "Turn the key a notch back", keys: "a" },
  Command { id: Shortcut.start_over, label: "Start over", keys: "s" },
  Command { id: Shortcut.hint, label: "Show or hide the hint", keys: "h" },
  Command { id: Shortcut.tray, label: "Choose a room", keys: "r" },
  Command { id: Shortcut.help, label: "Read this again", keys: "?" },
]

pub view Help(on.close) {
  <Sheet title="The jeweler's dream" on.close={on.close()}>
    <p>
      <b>"Light crawls here. "</b>
      "Hold the red button, the watch or Space to let out a ribbon, and let go to cut it. Each bit "
      "of it meets a mirror as that mirror lies when the bit arrives."
    </p>
    <p>
      <b>"The rim remembers. "</b>
      "The clockwork repeats with each turn of the hand. A time turns gold if its light reached "
      "the ruby, and gray if it was lost on the wall or a black onyx. Hold → to hurry the hand."
    </p>
    <p>
      <b>"Some rooms have a key. "</b>
      "It sets the brass mirror: D or the right button turns it 15° clockwise, and A or the left "
      "one turns it back. It's locked while light is on its way to the brass or inside its ring, "
      "and once the lantern can't fire. At any other time you can turn it and fire again, with a "
      "ribbon still in the air. Light marks the rim of the notch that it was fired on. A notch "
      "turns gray once you've tried it, and gold once it has worked."
    </p>
    <p>
      <b>"Waste little. "</b>
      "Fill the ruby before the lantern runs dry. It's bright if you lose no more than "
      "{Grade.bright.most_waste}% of what you let out, and flawless at {Grade.flawless.most_waste}%."
    </p>
    <shortcuts.Sheet commands={commands}/>
  </Sheet>
}
