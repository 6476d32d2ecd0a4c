// A slow, plain model of one routine, written from SPEC.md and NOTES.md, that scenes/season.tests
// compares the server with. It shares no code with the server, and it only has counts from 0 to 4.

pub const last_count = 4

// Every gap between two of those counts divides this, so positions on a count are whole in twelfths
// of a centimeter.
const fine = 12

pub data Placement { dancer: Int, count: Int, x: Int, y: Int }

// With no spot, it's a removal.
pub data Edit { dancer: Int, count: Int, spot: (Int, Int)? }

pub data Floor {
  tempo: Int = 120,
  min_spacing: Int = 50,
  top_speed: Int = 300,
  placements: List<Placement> = [],
}

pub fn Floor.edited(self, edits: [Edit]) -> Floor {
  var placements = copy @placements
  for Edit { dancer, count, spot } in edits {
    placements.retain(it => (it.dancer, it.count) != (dancer, count))
    if spot is some((x, y)) { placements.push(Placement { dancer, count, x, y }) }
  }

  Floor { ..self, placements: placements.sorted_by(it => (it.dancer, it.count)) }
}

pub fn Floor.path(self, dancer: Int) -> List<Placement> {
  @placements.filter(it => it.dancer == dancer)
}

pub fn Floor.spot(self, dancer: Int, count: Int) -> (Int, Int)? {
  @path(dancer).first_where(it => it.count == count).map(it => (it.x, it.y))
}

pub fn Floor.dancers(self) -> List<Int> { Set.of(@placements.map(it => it.dancer)).keys() }

// Whether a request may have these: no two are for one count, and none removes what isn't there.
pub fn Floor.makes_sense(self, edits: [Edit]) -> Bool {
  edits.all(one => {
    edits.count(it => (it.dancer, it.count) == (one.dancer, one.count)) == 1
      and (one.spot is not none or @path(one.dancer).any(it => it.count == one.count))
  })
}

// Where the dancer is on each count, in twelfths. It's empty if they aren't in the routine.
pub fn Floor.track(self, dancer: Int) -> List<(Int, Int)> {
  path = @path(dancer)
  if path.is_empty() { return [] }

  List.filled_by(last_count + 1, count => {
    from = path.last_where(it => it.count <= count) else path[0]
    to = path.first_where(it => it.count >= count) else from
    share = if to == from { 0 } else { fine * (count - from.count) / (to.count - from.count) }
    (from.x * fine + (to.x - from.x) * share, from.y * fine + (to.y - from.y) * share)
  })
}

fn minus(a: (Int, Int), b: (Int, Int)) -> (Int, Int) { (a.0 - b.0, a.1 - b.1) }
fn dot(a: (Int, Int), b: (Int, Int)) -> Int { a.0 * b.0 + a.1 * b.1 }

// Whether the dancer is over the top speed from this count to the next.
pub fn Floor.sprints_on(self, dancer: Int, count: Int) -> Bool {
  track = @track(dancer)
  step = minus(track[count + 1], track[count])
  dot(step, step) * @tempo.pow(2) > (@top_speed * 60 * fine).pow(2)
}

// In centimeters a second, from this count to the next.
pub fn Floor.speed(self, dancer: Int, count: Int) -> F64 {
  track = @track(dancer)
  step = minus(track[count + 1], track[count])
  F64(dot(step, step)).sqrt() / F64(fine) * F64(@tempo) / 60.0
}

// From this count to the next, one dancer sees the other cross a line segment.
fn Floor.crowd_on(self, first: Int, second: Int, count: Int) -> Bool {
  (a, b, least) = (@track(first), @track(second), (@min_spacing * fine).pow(2))
  (from, to) = (minus(a[count], b[count]), minus(a[count + 1], b[count + 1]))
  (step, twice_area) = (minus(to, from), from.0 * to.1 - from.1 * to.0)
  passes_by = dot(from, step) < 0 and dot(to, step) > 0
  dot(from, from) < least
    or dot(to, to) < least
    or (passes_by and twice_area.pow(2) < least * dot(step, step))
}

// Returns the code that a change to this would be refused with.
pub fn Floor.refusal(self) -> Text? {
  (dancers, counts) = (@dancers(), List.filled_by(last_count, count => count))
  if dancers.any(dancer => counts.any(count => @sprints_on(dancer, count))) { return "too_fast" }
  for a in dancers {
    for b in dancers {
      if a != b and counts.any(count => @crowd_on(a, b, count)) { return "too_close" }
    }
  }

  none
}

// In centimeters, at any time from 0 to the last count.
pub fn Floor.distance(self, first: Int, second: Int, time: F64) -> F64 {
  (a, b, count) = (@track(first), @track(second), time.floor().to_int_clamped(0, last_count - 1))
  (from, to) = (minus(a[count], b[count]), minus(a[count + 1], b[count + 1]))
  share = time - F64(count)
  (x, y) = (F64(from.0) + F64(to.0 - from.0) * share, F64(from.1) + F64(to.1 - from.1) * share)
  (x * x + y * y).sqrt() / F64(fine)
}

// ## Every hazard

// A sprint has one dancer, and a spell has two. The size is a speed or a distance.
pub data Danger { count: F64, dancers: List<Int>, until_count: Int? = none, size: F64 }

// At this time, the squared distance is over / under.
data Nearest { time: F64, over: i128, under: i128 }

// A pair can only be closest on a count, or as one passes the other between two. So this lists
// those moments in order, and splits them wherever the pair is clear.
fn Floor.spells(self, first: Int, second: Int) -> List<Danger> {
  (a, b, least) = (@track(first), @track(second), (@min_spacing * fine).pow(2))
  var moments = List<Nearest>()
  for count in 0..=last_count {
    from = minus(a[count], b[count])
    moments.push(Nearest { time: F64(count), over: dot(from, from), under: 1 })
    if count == last_count { break }

    to = minus(a[count + 1], b[count + 1])
    (step, twice_area) = (minus(to, from), from.0 * to.1 - from.1 * to.0)
    if dot(from, step) < 0 and dot(to, step) > 0 {
      time = F64(count * dot(step, step) - dot(from, step)) / F64(dot(step, step))
      moments.push(Nearest { time, over: twice_area.pow(2), under: dot(step, step) })
    }
  }

  var found = List<Danger>()
  for spell in moments.split_where(it => it.over >= least * it.under) {
    closest = spell.first_where(it => {
      spell.all(other => it.over * other.under <= other.over * it.under)
    }) else continue

    // It's rounded to a thousandth, or more finely if they'd be clear by then.
    var per = 1000.0
    while @distance(first, second, (closest.time * per).round() / per) >= F64(@min_spacing) {
      per *= 10.0
    }

    found.push(Danger {
      count: (closest.time * per).round() / per,
      dancers: [first, second],
      size: @distance(first, second, closest.time),
    })
  }

  found
}

// In the order that a trial lists them.
pub fn Floor.dangers(self) -> List<Danger> {
  var found = List<Danger>()
  for dancer in @dancers() {
    path = @path(dancer)
    for i in 1..path.size {
      count = path[i - 1].count
      if not @sprints_on(dancer, count) { continue }
      found.push(Danger {
        count: F64(count),
        dancers: [dancer],
        until_count: path[i].count,
        size: @speed(dancer, count),
      })
    }

    for other in @dancers() {
      if dancer < other { found.append(@spells(dancer, other)) }
    }
  }

  found.sorted_by(it => (it.count, it.dancers.size, it.dancers[0], it.dancers.sum()))
}
