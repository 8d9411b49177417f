// The notes that the light plays, as if the room were a music box.
import ./ledger { Bit }

// Only one bit in this many is heard, which makes a ribbon a run of notes and not a buzz.
const bits_per_note = 12

const pentatonic = [0, 2, 4, 7, 9]
const middle_c = 261.63

// `step` counts up the pentatonic scale from middle C, so no two notes clash.
pub data Note { step: Int, volume: F64, seconds: F64 }

pub fn Note.frequency(self) -> F64 {
  middle_c * (F64(@step / 5) + F64(pentatonic[@step % 5]) / 12.0).exp2()
}

// What's heard after the tick `from`, up to and including `to`. Each mirror has a quiet note of its
// own, and the ruby's note rises as it fills.
pub fn notes(bits: [Bit], capacity: Int, from: Int, to: Int) -> List<Note> {
  var heard = List<Note>()
  for bit in bits {
    if bit.fired_at % bits_per_note != 0 { continue }
    for leg in bit.thread.legs {
      if not (F64(from) < leg.time <= F64(to)) { continue }
      step = leg.mirror.map(index => 3 + 2 * index) else 0
      heard.push(Note { step, volume: 0.018, seconds: 0.4 })
    }

    if from < bit.settles_at() <= to and bit.thread.ending == :ruby {
      collected = min(ledger.count(bits, bit.settles_at()).collected, capacity)
      heard.push(Note { step: 4 + 6 * collected / capacity, volume: 0.07, seconds: 1.6 })
    }
  }

  heard
}
