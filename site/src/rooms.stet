// Finds a room by its number, counting from 1.
import ./designs { designs }
import ./tested_room { TestedRoom, try_out }

pub const designed_count = designs.size

// Even a room that was laid out in advance is tried out again each time that it's opened.
pub fn open(number: Int) -> TestedRoom? {
  design = try designs.get(number - 1)
  try_out(design.room, design.firing)
}

pub fn title(number: Int) -> Text { designs[number - 1].title }
pub fn advice(number: Int) -> Text { designs[number - 1].advice }
