import json { Json }

// The least waste with which a room's ruby has been filled, as a percentage.
data Record { room: Int, waste: Int }
Record is Json

pub type Progress { records: List<Record> = [] }
pub Progress is Json

pub fn Progress.new() -> Progress { Progress {} }

pub fn Progress.best(self, room: Int) -> Int? { @records.first_where(it => it.room == room)?.waste }

pub fn Progress.add(edit self, room: Int, waste: Int) {
  // A best never gets worse, and no other room's is touched.
  claim @best(room) == min(waste, old @best(room) else waste)
  claim every other: Int { other == room or @best(other) == old @best(other) }

  if @records.find_where(it => it.room == room) is some(i) {
    @records[i].waste = min(@records[i].waste, waste)
  } else {
    @records.push(Record { room, waste })
  }
}

pub fn Progress.first_unfilled(self, from: Int) -> Int {
  var room = from
  while @best(room) is not none { room += 1 }
  room
}
