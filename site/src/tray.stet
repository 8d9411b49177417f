// The name of the room, and the tray from which to choose another.
import icons { Icon }
import ./button { Button }
import ./game
import ./ledger { grade }
import ./miniature { Miniature }
import ./rooms { designed_count }
import ./sheet { Sheet }
import ./verdict { Gems }

pub view RoomHeading() {
  <hgroup>
    <p class="place">
      "Room {game.number}"
      if game.records.best(game.number) is some(waste) { " · your best wasted {waste}%" }
    </p>
    <h2>{rooms.title(game.number)}</h2>
    <p class="advice">{rooms.advice(game.number)}</p>
  </hgroup>
}

pub view Tray(on.close) {
  <Sheet title="The jeweler's tray" class="wide-sheet" on.close={on.close()}>
    <div class="tray">
      for number in 1..=game.records.first_unfilled(designed_count + 1) {
        <Slot number={number} on.choose={on.close()}/>
      }
    </div>
  </Sheet>
}

view Slot(number: Int, on.choose) {
  live gems = game.records.best(number).map(waste => grade(waste).gems) else 0

  <Button
    raises_shield
    class="slot"
    aria-current={number == game.number}
    on.press={
      game.enter(number)
      on.choose()
    }
  >
    <div class="plan">
      // Finding a dream takes a search, which is too slow to do for a whole tray of them.
      if number <= designed_count and rooms.open(number) is some(place) {
        <Miniature place={place} is_filled={@gems > 0}/>
      } else {
        <Icon name={icons.moon_star} class="moon"/>
      }
    </div>
    <span>{rooms.title(number)}</span>
    <Gems count={@gems}/>
  </Button>
}
