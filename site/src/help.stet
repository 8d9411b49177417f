import widgets/shortcuts
import ./keyboard { commands }
import ./ledger { Grade }
import ./sheet { Sheet }

pub view Help(on.close) {
  <Sheet title="The jeweler's dream" on.close={on.close()}>
    <p>
      <b>"Light crawls here. "</b>
      "Hold the red button, the watch or Space to let out a ribbon, and let go to cut it. Each bit "
      "of it meets a mirror as that mirror lies when the bit arrives."
    </p>
    <p>
      <b>"The rim remembers. "</b>
      "The clockwork repeats with each turn of the hand. A time turns gold if its light reached "
      "the ruby, and gray if it was lost on the wall or a black onyx. Hold → to hurry the hand."
    </p>
    <p>
      <b>"Some rooms have a key. "</b>
      "It sets the brass mirror: D or the right button turns it 15° clockwise, and A or the left "
      "one turns it back. It's locked while light is on its way to the brass or inside its ring, "
      "and once the lantern can't fire. At any other time you can turn it and fire again, with a "
      "ribbon still in the air. Light marks the rim of the notch that it was fired on. A notch "
      "turns gray once you've tried it, and gold once it has worked."
    </p>
    <p>
      <b>"Waste little. "</b>
      "Fill the ruby before the lantern runs dry. It's bright if you lose no more than "
      "{Grade.bright.most_waste}% of what you let out, and flawless at {Grade.flawless.most_waste}%."
    </p>
    <shortcuts.Sheet commands={commands}/>
  </Sheet>
}
