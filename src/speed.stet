// Whether a path asks a dancer to move too fast.
import ./paths { Mark, Path }

pub type Tempo = Int where 1 <= it <= 1_000   // counts a minute
pub type Speed = Int where 1 <= it <= 10_000  // centimeters a second

// The move takes counts * 60 / tempo seconds. Both sides are multiplied by the tempo, and squared.
pub spec fn is_too_fast(from: Mark, to: Mark, tempo: Int, top_speed: Int) -> Bool {
  (across, along) = ((to.x - from.x) * tempo, (to.y - from.y) * tempo)
  reach = top_speed * (to.count - from.count) * 60
  across * across + along * along > reach * reach
}

pub spec fn keeps_pace(path: Path, tempo: Int, top_speed: Int) -> Bool {
  every i in 1..path.marks.size {
    not is_too_fast(path.marks[i - 1], path.marks[i], tempo, top_speed)
  }
}

pub data Move { from: Mark, to: Mark }

pub spec fn is_move_of(move: Move, path: Path) -> Bool {
  any i in 1..path.marks.size { move.from == path.marks[i - 1] and move.to == path.marks[i] }
}

fn Move.squared_length(self) -> Int {
  (across, along) = (@to.x - @from.x, @to.y - @from.y)
  across * across + along * along
}

// A move at exactly the top speed is allowed.
fn Move.is_sprint(self, tempo: Tempo, top_speed: Speed) -> Bool {
  claim result == is_too_fast(@from, @to, tempo, top_speed)

  reach = i128(top_speed) * 60 * (@to.count - @from.count)
  @squared_length() * tempo * tempo > reach * reach
}

// Returns the first move that's over the top speed.
pub fn find_sprint(path: Path, tempo: Tempo, top_speed: Speed) -> Move? {
  claim (result is none) == keeps_pace(path, tempo, top_speed)
  claim if result is some(move) {
    is_move_of(move, path) and is_too_fast(move.from, move.to, tempo, top_speed)
  }

  for i in 1..path.marks.size {
    move = Move { from: path.marks[i - 1], to: path.marks[i] }
    if move.is_sprint(tempo, top_speed) { return move }
  }

  none
}

// Returns every move that's over the top speed.
pub fn all_sprints(path: Path, tempo: Tempo, top_speed: Speed) -> List<Move> {
  claim result.is_empty() == keeps_pace(path, tempo, top_speed)
  claim every move: Move {
    result.has(move)
      == (is_move_of(move, path) and is_too_fast(move.from, move.to, tempo, top_speed))
  }

  var sprints = List<Move>()
  for i in 1..path.marks.size {
    invariant every j in 1..min(i, path.marks.size) {
      if is_too_fast(path.marks[j - 1], path.marks[j], tempo, top_speed) {
        sprints.has(Move { from: path.marks[j - 1], to: path.marks[j] })
      }
    }

    move = Move { from: path.marks[i - 1], to: path.marks[i] }
    if move.is_sprint(tempo, top_speed) { sprints.push(move) }
  }

  sprints
}

// The move's speed in centimeters a second, for people to read.
pub fn Move.speed(self, tempo: Tempo) -> F64 {
  F64(@squared_length()).sqrt() * F64(tempo) / F64(60 * (@to.count - @from.count))
}
