// Finds a room by its number. The designed rooms count from 1, and all those after them are
// dreamed.
import ./designs { designs }
import ./dream { dream }
import ./tested_room { TestedRoom, try_out }

pub const designed_count = designs.size

// Even a room that was laid out in advance is tried out again each time that it's opened.
pub fn open(number: Int) -> TestedRoom? {
  if number > designed_count {
    return dream(seed: number, mirror_count: 2 + (number - 1) % 3)
  }

  design = try designs.get(number - 1)
  try_out(design.room, design.firing)
}

pub fn title(number: Int) -> Text {
  designs.get(number - 1)?.title else "Dream No. {number - designed_count}"
}

pub fn advice(number: Int) -> Text {
  designs.get(number - 1)?.advice
    else "The jeweler made this one up in her sleep. She has tried it, and it can be done."
}
