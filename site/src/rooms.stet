// Finds a room by its number. The designed rooms count from 1, and all those after them are
// dreamed.
import ./designs { designs }
import ./dream { dream }
import ./tested_room { TestedRoom, try_out }

pub const designed_count = designs.size

pub type RoomNumber = Int where it >= 1

// The game first had twelve designed rooms, and the dreams came straight after those.
const first_designs = 12

// What a room's best is saved under, and what a dream is grown from. A room keeps the number that
// it had in the first game, so the designs that have been added since count down from -1.
pub fn serial(number: RoomNumber) -> Int {
  if number <= first_designs { return number }
  if number <= designed_count { return first_designs - number }
  number - designed_count + first_designs
}

// Even a room that was laid out in advance is tried out again each time that it's opened.
pub fn open(number: Int) -> TestedRoom? {
  if number > designed_count {
    seed = serial(number)
    return dream(seed, mirror_count: 2 + (seed - 1) % 3)
  }

  design = try designs.get(number - 1)
  try_out(design.room, design.firing, notch: design.notch)
}

pub fn title(number: Int) -> Text {
  designs.get(number - 1)?.title else "Dream No. {number - designed_count}"
}

pub fn advice(number: Int) -> Text {
  designs.get(number - 1)?.advice
    else "The jeweler made this one up in her sleep. She has tried it, and it can be done."
}
