import json { Json }
import ./rooms { RoomNumber, serial }

// The least waste with which a room's ruby has been filled, as a percentage. `room` is its serial.
data Record { room: Int, waste: Int }
Record is Json

pub type Progress { records: List<Record> = [] }
pub Progress is Json

pub fn Progress.new() -> Progress { Progress {} }

fn Progress.saved_under(self, room: Int) -> Int? {
  @records.first_where(it => it.room == room)?.waste
}

pub fn Progress.best(self, number: RoomNumber) -> Int? {
  // The first twelve rooms and the dreams have the bests that were saved before there was a key.
  // Their numbers are spelled out on purpose, so that adding a room breaks these claims.
  claim if number <= 12 { result == @saved_under(number) }
  claim if number > 18 { result == @saved_under(number - 6) }

  // The rooms between them can't inherit one.
  claim if 12 < number <= 18 and @records.all(it => it.room >= 1) { result is none }

  @saved_under(serial(number))
}

pub fn Progress.add(edit self, number: RoomNumber, waste: Int) {
  // A best never gets worse, and no other room's is touched.
  claim @best(number) == min(waste, old @best(number) else waste)
  claim every other: RoomNumber { other == number or @best(other) == old @best(other) }

  room = serial(number)
  if @records.find_where(it => it.room == room) is some(i) {
    @records[i].waste = min(@records[i].waste, waste)
  } else {
    @records.push(Record { room, waste })
  }
}

pub fn Progress.first_unfilled(self, from: RoomNumber) -> RoomNumber {
  var number = from
  while @best(number) is not none { number += 1 }
  number
}
