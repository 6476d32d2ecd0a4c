// One dancer's way through a routine. Everything is in whole counts and centimeters, so that the
// checks on it can be exact.
import json { Json }
import sql { Row }

pub const last_count = 10_000
pub type Count = Int where 0 <= it <= last_count

// Centimeters from the middle of the floor.
pub type Coordinate = Int where -10_000 <= it <= 10_000

pub data Spot is Json { x: Coordinate, y: Coordinate }

// A placement: where the dancer is on one count.
pub data Mark is Json, Row { count: Count, x: Coordinate, y: Coordinate }

// A dancer whose path has no marks isn't in the routine.
pub type Path { pub readonly marks: List<Mark> = [] }
  claim every i in 0..@marks.size {
    every j in 0..i { @marks[j].count < @marks[i].count }
  }

pub fn Path.new() -> Path {
  claim result.marks.is_empty()

  Path {}
}

// Returns how many marks come before this count.
pub fn Path.marks_before(self, count: Int) -> Size {
  claim result <= @marks.size
  claim every i, mark in @marks { (mark.count < count) == (i < result) }

  @marks.partition_point(mark => mark.count < count)
}

pub fn Path.has_mark(self, count: Count) -> Bool {
  claim result == any mark in @marks { mark.count == count }

  @marks.get(@marks_before(count)) is some(mark) and mark.count == count
}

pub fn Path.spot_on(self, count: Count) -> Spot? {
  claim every spot: Spot {
    (result == some(spot)) == @marks.has(Mark { count, x: spot.x, y: spot.y })
  }

  mark = try @marks.get(@marks_before(count))
  if mark.count == count { Spot { x: mark.x, y: mark.y } } else { none }
}

// Places the dancer on this count, or with no spot, removes their placement.
pub fn Path.set(edit self, count: Count, spot: Spot?) {
  claim every mark: Mark {
    @marks.has(mark)
      == if mark.count == count {
        spot == some(Spot { x: mark.x, y: mark.y })
      } else {
        (old @marks).has(mark)
      }
  }

  at = @marks_before(count)
  if @has_mark(count) { _ = @marks.remove(at) }
  if spot is some(to) { @marks.insert(at, Mark { count, x: to.x, y: to.y }) }
}
