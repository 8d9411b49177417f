// What's shown in place of the controls once an attempt is over.
import icons { Icon }
import ./button { Button }
import ./game
import ./ledger { Grade, grade }

pub view Verdict() {
  live is_full = game.attempt.is_ruby_full()
  live earned = grade(game.tally.waste())
  live is_content = @is_full and @earned != :cloudy

  <section class="verdict" role="status">
    if @is_full {
      <h3>{@earned.title}<Gems count={@earned.gems}/></h3>
    } else {
      <h3>"Out of light"</h3>
    }
    <p>
      if game.tally.collected == 0 and game.room.has_key() {
        "None of it reached the ruby. Try another notch, or another part of the rim."
      } else if game.tally.collected == 0 {
        "None of it reached the ruby. Try a part of the rim that isn't gray."
      } else if @is_full and @earned == :flawless {
        "The ruby is full, and the jeweler smiles in her sleep."
      } else {
        "Fire only while the hand is on gold. A flawless ruby wastes {Grade.flawless.most_waste}% at most."
      }
    </p>
    <div class="tools">
      <Button
        raises_shield
        class.chief={not @is_content}
        autofocus={not @is_content}
        on.press={game.start_over()}
      >
        <Icon name={icons.rotate_ccw}/>"Try again"
      </Button>
      if @is_full {
        <Button
          raises_shield
          class.chief={@is_content}
          autofocus={@is_content}
          on.press={game.enter(game.number + 1)}
        >
          "Next room"<Icon name={icons.arrow_right}/>
        </Button>
      }
    </div>
  </section>
}

pub view Gems(count: Int) {
  <span class="gems" role="img" aria-label="{count} of 3 gems">
    for gem in 1..=3 {
      <svg viewBox="0 0 32 32" class.earned={gem <= count}>
        <path d="M8 4h16l7 9-15 17L1 13zM1 13h30M16 4l6 9-6 17-6-17z"/>
      </svg>
    }
  </span>
}
