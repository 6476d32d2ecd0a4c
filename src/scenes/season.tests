// Sends the real server a season of random requests for three routines, and compares its replies
// and its tables with model.tests after each one.
import json
import keys
import random
import server/db
import server/scenarios { Reply }
import server/test_db
import /src/model { Danger, Edit, Floor, Placement }
import /src/main { fake_keys, with_server }
import ./people { Person, Troupe, add_member, add_troupe }
import ./requests { decide, limits, own_path, place, plan, post_routine, propose }

with scenarios
with Keys, keys.KeyChecks = fake_keys()

data ModelVersion { edits: List<Edit>, floor: Floor, revision_ids: List<Int> = [] }
data ModelRoutine { id: Int, versions: List<ModelVersion> }

data ModelRevision {
  id: Int,
  routine: Int,
  by: Int,
  proposed_on: Floor?,  // It isn't known for one that an older build stored.
  edits: List<Edit>,
  status: Text,
}

// How many routines and counts the requests are spread over, and how many plans there are for every
// 24 other requests. `has_old` has half of the revisions stored as an older build did.
data Spread {
  routines: Int = 3,
  counts: Int = model.last_count + 1,
  plans: Int = 0,
  has_old: Bool = false,
}

// A team, and what the server should hold for it. A revision's `routine` is an index.
type Season {
  troupe: Troupe,
  captains: List<Person>,
  cast: List<Person>,
  rng: random.Rng,
  spread: Spread,
  routines: List<ModelRoutine>,
  revisions: List<ModelRevision> = [],
  overwrites: Int = 0,  // approvals that were made despite conflicts
}

fn Season.new(seed: u64, spread: Spread) -> Season {
  troupe = add_troupe()
  Season {
    captains: [troupe.captain, add_member(troupe.choreographer, "Other", "captain")],
    cast: [troupe.captain, troupe.ann, troupe.bo],
    rng: random.new(seed),
    spread,
    routines: ["Opener", "Middle", "Finale"].map(name => ModelRoutine {
      id: post_routine(troupe.choreographer, name).int_at("id"),
      versions: [ModelVersion { edits: [], floor: Floor {} }],
    }),
    troupe,
  }
}

fn Season.version(self, routine: Int) -> Int { @routines[routine].versions.size - 1 }

fn Season.floor(self, routine: Int) -> Floor {
  @routines[routine].versions[@version(routine)].floor
}

// The floor is small, so that dancers often meet, and often at exactly the spacing.
fn Season.draw_edits(edit self, routine: Int) -> List<Edit> {
  var edits = List<Edit>()
  for _ in 0..=@rng.below(3) {
    (dancer, count) = (@cast[@rng.below(3)].id, @rng.below(@spread.counts))
    placements = @floor(routine).placements
    edits.push(match @rng.below(16) {
      0 => Edit { dancer, count, spot: none }
      1..=4 if @rng.choice(placements) is some(it) => Edit {
        dancer: it.dancer,
        count: it.count,
        spot: none,
      }
      else => Edit { dancer, count, spot: (@rng.below(5) * 50, @rng.below(3) * 50) }
    })
  }

  edits
}

fn as_json(edits: [Edit]) -> List<Text> {
  edits.map(it => {
    fields = json.object().put("dancer_id", it.dancer).put("count", it.count)
    (x, y) = it.spot else return fields.raw("spot", "null").finish()
    fields.object("spot", json.object().put("x", x).put("y", y)).finish()
  })
}

// Expects the reply to a request that would leave this floor. Returns "ok", or the refusal's code.
fn expect_verdict(reply: Reply, floor: Floor, success: Int = 200) -> Text {
  code = floor.refusal() else {
    expect reply.status() == success
    return "ok"
  }

  expect reply.status() == 409 and reply.text_at("code") == code
  (first, fields) = (reply.int_at("dancers.0.id"), json.parse(reply.body))
  if code == "too_fast" {
    (from, to) = (reply.int_at("count"), reply.int_at("until_count"))
    expect from < to and every count in from..to { floor.sprints_on(first, count) }
    expect (fields.at("speed").float() - floor.speed(first, from)).abs() < 0.001
  } else {
    // Rounding the moment moves a pair of these dancers by less than a quarter of a centimeter.
    distance = fields.at("distance").float()
    at_moment = floor.distance(first, reply.int_at("dancers.1.id"), fields.at("count").float())
    expect first != reply.int_at("dancers.1.id") and distance <= F64(floor.min_spacing)
    expect (at_moment - distance).abs() < 0.25
  }

  code
}

fn Season.expect_change(edit self, reply: Reply, routine: Int, next: ModelVersion) -> Text {
  verdict = expect_verdict(reply, next.floor)
  if verdict == "ok" { @routines[routine].versions.push(next) }
  verdict
}

fn Season.send_edits(edit self, routine: Int, is_proposal: Bool) -> Text {
  (id, before, edits) = (@routines[routine].id, @floor(routine), @draw_edits(routine))
  (floor, by) = (before.edited(edits), @captains[@rng.below(2)])
  reply = if is_proposal {
    propose(by, id, as_json(edits))
  } else {
    place(@troupe.choreographer, id, as_json(edits))
  }

  if not before.makes_sense(edits) {
    expect reply.status() == 400
    return "senseless"
  }

  if not is_proposal {
    return @expect_change(reply, routine, ModelVersion { edits, floor })
  }

  verdict = expect_verdict(reply, floor, success: 201)
  if verdict == "ok" {
    @revisions.push(ModelRevision {
      id: reply.int_at("id"),
      routine,
      by: by.id,
      proposed_on: before,
      edits,
      status: "pending",
    })
  }

  verdict
}

// Adds a revision as a build did that kept no record of what it was proposed against.
fn Season.store_old_revision(edit self, routine: Int) -> Text {
  (before, edits, by) = (@floor(routine), @draw_edits(routine), @troupe.captain.id)
  if not before.makes_sense(edits) { return "senseless" }
  if before.edited(edits).refusal() is some(code) { return code }

  listed = "[{as_json(edits).join(",")}]"
  with db.Pool = db.new_pool(), db.Db = test_db.of_scene() {
    id = db.execute_one<Int>("""
      insert into revision (team_id, routine_id, note, changes, proposed_by)
      select team_id, id, '', {listed}::text::jsonb, {by}
      from routine where id = {@routines[routine].id} returning id
      """)
      else panic("the routine is there")

    @revisions.push(ModelRevision { id, routine, by, proposed_on: none, edits, status: "pending" })
  }

  "ok"
}

fn Season.draw_limits(edit self, routine: Int) -> Floor {
  Floor {
    ..@floor(routine),
    tempo: [60, 120, 180][@rng.below(3)],
    min_spacing: [25, 50, 100][@rng.below(3)],
    top_speed: [100, 300][@rng.below(2)],
  }
}

fn Season.send_limits(edit self, routine: Int) -> Text {
  floor = @draw_limits(routine)
  reply =
    @troupe.choreographer.client.patch("/routines/{@routines[routine].id}/limits", limits_of(floor))
  @expect_change(reply, routine, ModelVersion { edits: [], floor })
}

fn limits_of(floor: Floor) -> Text { limits(floor.tempo, floor.min_spacing, floor.top_speed) }

fn spot_json(spot: (Int, Int)?) -> Text {
  (x, y) = spot else return "null"
  json.object().put("x", x).put("y", y).finish()
}

// Each conflict that the revision has on this floor, as JSON.
fn ModelRevision.conflicts(self, floor: Floor) -> List<Text> {
  @edits.sorted_by(it => (it.dancer, it.count)).filter_map(it => {
    now = floor.spot(it.dancer, it.count)
    if now == it.spot { return none }

    was = if @proposed_on is some(known) { known.spot(it.dancer, it.count) } else { none }
    if @proposed_on is not none and now == was { return none }
    some(
      json.object()
        .put("dancer_id", it.dancer)
        .put("count", it.count)
        .raw("was", spot_json(was))
        .raw("now", spot_json(now))
        .raw("proposed", spot_json(it.spot))
        .finish()
    )
  })
}

fn Season.expect_approval(
  edit self,
  reply: Reply,
  revision: ModelRevision,
  overwrite: Int?,
) -> Text {
  (before, version) = (@floor(revision.routine), @version(revision.routine))
  (floor, conflicts) = (before.edited(revision.edits), revision.conflicts(before))
  next = ModelVersion { edits: revision.edits, floor, revision_ids: [revision.id] }
  if floor.refusal() is not none or conflicts.is_empty() {
    return @expect_change(reply, revision.routine, next)
  }

  if overwrite == some(version) {
    @overwrites += 1
    return @expect_change(reply, revision.routine, next)
  }

  expect reply.status() == 409 and reply.text_at("code") == "stale"
  expect reply.int_at("version") == version
  expect reply.json_at("conflicts") == "[{conflicts.join(",")}]"
  "stale"
}

// It's usually for a revision that's pending. An approval may ask to overwrite the present version,
// or one on either side of it.
fn Season.send_decision(edit self, verb: Str, status: Str) -> Text {
  is_any = @rng.below(6) == 0
  choices = @revisions.filter(it => is_any or it.status == "pending")
  revision = @rng.choice(choices) else return "nothing"
  by = if verb == "withdraw" { @captains[@rng.below(2)] } else { @troupe.choreographer }
  overwrite = if verb == "approve" and @rng.below(3) > 0 {
    some(@version(revision.routine) + @rng.below(3) - 1)
  } else {
    none
  }

  query = if overwrite is some(version) { "?overwrite={version}" } else { "" }
  reply = decide(by, revision.id, "{verb}{query}")
  if revision.status != "pending" {
    expect reply.status() == 409 and reply.text_at("code") == "not_pending"
    return "not_pending"
  }

  if verb == "approve" {
    verdict = @expect_approval(reply, revision, overwrite)
    if verdict != "ok" { return verdict }
  } else if verb == "withdraw" and by.id != revision.by {
    expect reply.status() == 403
    return "forbidden"
  }

  expect reply.text_at("status") == status
  for edit it in @revisions {
    if it.id == revision.id { it.status = status }
  }

  "ok"
}

// ## Plans

// The revisions are in order of id, and `base` is the routine with the plan's limits.
data ModelPlan { routine: Int, revisions: List<ModelRevision>, further: List<Edit>, base: Floor }

// Its revisions are usually the routine's pending ones.
fn Season.draw_plan(edit self, routine: Int) -> ModelPlan {
  is_any = @rng.below(10) == 0
  var choices =
    @revisions.filter(it => is_any or (it.routine == routine and it.status == "pending"))
  @rng.shuffle(edit choices)
  ModelPlan {
    routine,
    revisions: choices.first_items(@rng.below(4)).sorted_by(it => it.id),
    further: if @rng.below(3) == 0 { @draw_edits(routine) } else { [] },
    base: if @rng.below(3) == 0 { @draw_limits(routine) } else { @floor(routine) },
  }
}

// All of its changes, once each.
fn ModelPlan.edits(self) -> List<Edit> {
  Set.of(@revisions.flat_map(it => it.edits) + @further)
    .keys()
    .sorted_by(it => (it.dancer, it.count))
}

// Returns the status and the code that both routes refuse it with.
fn ModelPlan.refusal(self) -> (Int, Text)? {
  if @further.any(it => not @base.makes_sense([it])) { return (400, "senseless") }
  if @revisions.any(it => it.routine != @routine) { return (404, "elsewhere") }
  if @revisions.any(it => it.status != "pending") { return (409, "not_pending") }
  edits = @edits()
  if Set.of(edits.map(it => (it.dancer, it.count))).size < edits.size { return (409, "overlap") }
  none
}

fn ModelPlan.conflicts(self) -> Text {
  var found = List<Text>()
  for change in @edits() {
    for revision in @revisions.filter(it => it.edits.has(change)) {
      for conflict in ModelRevision { ..copy revision, edits: [change] }.conflicts(@base) {
        found.push(`{"revision_id":` + "{revision.id},{conflict[1..]}")
      }
    }
  }

  "[{found.join(",")}]"
}

fn expect_hazards(trial: Reply, expected: [Danger]) {
  listed = json.parse(trial.body)
  expect trial.int_at("hazards.size") == expected.size and trial.json_at("more_hazards") == "false"
  for i, danger in expected {
    (it, is_sprint) = (listed.at("hazards").item(i), danger.dancers.size == 1)
    expect it.at("code").text() == if is_sprint { "too_fast" } else { "too_close" }
    expect ids_in(it.at("dancers")) == danger.dancers and it.at("count").float() == danger.count
    expect it.at("until_count").opt_int() == danger.until_count
    expect (it.at(if is_sprint { "speed" } else { "distance" }).float() - danger.size).abs() < 0.001
  }
}

// Tries a plan, and then adopts it. The adoption may ask to overwrite, as an approval does.
fn Season.send_plan(edit self, routine: Int) -> Text {
  (drawn, path, version) =
    (@draw_plan(routine), "/routines/{@routines[routine].id}", @version(routine))
  ids = drawn.revisions.map(it => it.id)
  body = plan(ids.reversed(), as_json(drawn.further), limits_of(drawn.base))
  tried = @troupe.captain.client.post("{path}/trial", body)
  @expect_stored()

  overwrite = version + @rng.below(3) - 1
  query = if overwrite > version { "" } else { "?overwrite={overwrite}" }
  adopted = @troupe.choreographer.client.post("{path}/adopt{query}", body)
  if drawn.refusal() is some((status, code)) {
    for reply in [tried, adopted] {
      expect reply.status() == status and (status != 409 or reply.text_at("code") == code)
    }

    return code
  }

  (floor, conflicts) = (drawn.base.edited(drawn.edits()), drawn.conflicts())
  expect_hazards(tried, floor.dangers())
  expect tried.int_at("version") == version and tried.json_at("conflicts") == conflicts
  expect (adopted.status() == 200)
    == (tried.json_at("hazards") == "[]" and (conflicts == "[]" or overwrite == version))

  if floor.refusal() is none and conflicts != "[]" and overwrite != version {
    expect adopted.text_at("code") == "stale" and adopted.json_at("conflicts") == conflicts
    return "stale"
  }

  next = ModelVersion { edits: drawn.edits(), floor, revision_ids: ids }
  verdict = @expect_change(adopted, routine, next)
  if verdict != "ok" { return verdict }
  for edit it in @revisions {
    if ids.has(it.id) { it.status = "approved" }
  }

  if conflicts != "[]" { "overwrote" } else { "of {ids.size}" }
}

// ## Seasons

// Sends one request, and returns what kind it was and how it ended. Most are proposals, so that
// some have gone stale by the time they're approved.
fn Season.step(edit self) -> Text {
  routine = @rng.below(@spread.routines)
  match @rng.below(24 + @spread.plans) {
    0..=5 => "place {@send_edits(routine, is_proposal: false)}"
    6..=10 if @spread.has_old => "store {@store_old_revision(routine)}"
    6..=15 => "propose {@send_edits(routine, is_proposal: true)}"
    16..=18 => "limits {@send_limits(routine)}"
    19..=21 => "approve {@send_decision("approve", "approved")}"
    22 => "decline {@send_decision("decline", "declined")}"
    23 => "withdraw {@send_decision("withdraw", "withdrawn")}"
    else => "plan {@send_plan(routine)}"
  }
}

// This reads the tables themselves, so a slip in a route that reads can't hide one that writes.
fn Season.expect_stored(self) {
  var expected = List<Text>()
  for index, routine in @routines {
    Floor { tempo, min_spacing, top_speed, placements } = @floor(index)
    expected.push(
      "routine {routine.id} {routine.versions.size - 1} {tempo} {min_spacing} {top_speed}"
    )
    for it in placements {
      expected.push("at {routine.id} {it.dancer} {it.count} {it.x} {it.y}")
    }
  }

  for it in @revisions {
    expected.push("revision {it.id} {@routines[it.routine].id} {it.status}")
  }

  stored = test_db.rows("""
    select concat_ws(' ', 'routine', id, version, tempo, min_spacing, top_speed) from routine
    union all select concat_ws(' ', 'at', routine_id, dancer_id, count, x, y) from dancer_position
    union all select concat_ws(' ', 'revision', id, routine_id, status) from revision
    """)
  expect stored.filter_map(row => copy row[0]).sorted() == expected.sorted()
}

fn ids_in(list: json.Node, field: Str = "id") -> List<Int> {
  list.items().map(it => it.at(field).int())
}

fn Season.expect_pending_moves(self) {
  pending = @revisions.filter(it => it.status == "pending").sorted_by(it => it.routine)
  expected = pending.map(it => {
    (before, after) = (@floor(it.routine), @floor(it.routine).edited(it.edits))
    moved = @cast.map(dancer => dancer.id).filter(id => before.track(id) != after.track(id))
    (it.id, @routines[it.routine].id, it.by, moved)
  })

  page = json.parse(@troupe.choreographer.client.get("/pending-moves").body)
  expect expected == page.at("items").items().map(it => {
    (
      it.at("revision_id").int(),
      it.at("routine_id").int(),
      it.at("proposed_by").at("id").int(),
      ids_in(it.at("dancers")),
    )
  })
}

fn marks_json(path: [Placement]) -> Text {
  marks =
    path.map(it => json.object().put("count", it.count).put("x", it.x).put("y", it.y).finish())
  "[{marks.join(",")}]"
}

fn Season.expect_reads(self, routine: Int) {
  (ModelRoutine { id, versions }, floor) = (@routines[routine], @floor(routine))
  for dancer in @cast {
    expect own_path(dancer, id) == marks_json(floor.path(dancer.id))
  }

  lead = @troupe.captain.client
  whole = lead.get("/routines/{id}/chart")
  expect whole.json_at("routine.limits") == limits_of(floor)
  expect whole.int_at("paths.size") == floor.dancers().size
  for i, dancer in floor.dancers() {
    expect whole.int_at("paths.{i}.dancer.id") == dancer
    expect whole.json_at("paths.{i}.placements") == marks_json(floor.path(dancer))
  }

  expect ids_in(json.parse(lead.get("/routines/{id}/revisions").body).at("items"))
    == @revisions.filter(it => it.routine == routine).map(it => it.id)
  expect lead.get("/routines/{id}/versions").int_at("items.size") == versions.size
  for number, version in versions {
    shown = lead.get("/routines/{id}/versions/{number}")
    expect shown.json_at("changes") == "[{as_json(version.edits).join(",")}]"
    expect shown.json_at("version.limits") == limits_of(version.floor)
    expect shown.json_at("version.revision_ids") == json.encode(version.revision_ids)
    expect json.parse(shown.body).at("version").at("revision_id").opt_int()
      == if version.revision_ids is [id_alone] { some(id_alone) } else { none }
  }
}

// Follows `next` to the end, and returns each item's version and changes.
fn read_updates(of: Person, path: Str) -> List<(Int, List<Edit>)> {
  var found = List<(Int, List<Edit>)>(), after = ""
  loop {
    page = json.parse(of.client.get("{path}&after={after}").body)
    for item in page.at("items").items() {
      found.push((item.at("version").at("version").int(), item.at("changes").items().map(edit_in)))
    }

    after = page.at("next").opt_text() else return found
  }
}

fn edit_in(change: json.Node) -> Edit {
  spot = change.at("spot")
  Edit {
    dancer: change.at("dancer_id").int(),
    count: change.at("count").int(),
    spot: spot.at("x").opt_int().map(x => (x, spot.at("y").int())),
  }
}

// Each of the cast catches up from the start, and from some other version.
fn Season.expect_updates(edit self, routine: Int) {
  ModelRoutine { id, versions } = copy @routines[routine]
  for member in copy @cast {
    for since in [0, @rng.below(versions.size)] {
      var expected = List<(Int, List<Edit>)>()
      for number, version in versions {
        own = version.edits.filter(it => it.dancer == member.id)
        if number > since and not own.is_empty() {
          expected.push((number, if member.id == @troupe.captain.id { version.edits } else { own }))
        }
      }

      listed = read_updates(member, "/routines/{id}/my-updates?since={since}&limit=3")
      expect listed == expected
      caught_up = versions[since].floor.edited(listed.flat_map(it => it.1))
      expect marks_json(caught_up.path(member.id)) == own_path(member, id)
    }
  }
}

// Returns the outcomes that it came across.
fn play_season(seed: u64, steps: Int, spread: Spread = Spread {}) -> Set<Text> {
  var season = Season(seed, spread), outcomes = Set<Text>()
  for _ in 0..steps {
    outcomes.add(season.step())
    season.expect_stored()
    season.expect_pending_moves()
  }

  for routine in 0..3 {
    season.expect_reads(routine)
    season.expect_updates(routine)
  }

  if season.overwrites > 0 { outcomes.add("approve overwrote") }
  outcomes
}

test "three routines agree with the model after every request" (seed: u64) {
  set_time_limit(5m)
  with_server(() => _ = play_season(seed, 40))
}

test "revisions that compete for the same placements agree with the model" (seed: u64) {
  set_time_limit(5m)
  with_server(() => _ = play_season(seed, 40, Spread { routines: 1, counts: 2 }))
}

test "a long season agrees with the model, and has every kind of outcome" {
  set_time_limit(5m)
  with_server(() => {
    outcomes = play_season(1, 300)
    for request in ["place", "propose", "limits", "approve"] {
      for verdict in ["ok", "too_fast", "too_close"] { expect outcomes.has("{request} {verdict}") }
    }

    expect outcomes.has_all(Set.of([
      "place senseless",
      "propose senseless",
      "approve not_pending",
      "approve stale",
      "approve overwrote",
      "decline ok",
      "withdraw ok",
      "withdraw forbidden",
    ]))
  })
}

test "plans are tried and adopted as the model says" (seed: u64) {
  set_time_limit(5m)
  with_server(() => _ = play_season(seed, 40, Spread { routines: 1, counts: 3, plans: 10 }))
}

test "a long season of plans agrees with the model, and has every kind of outcome" {
  set_time_limit(5m)
  with_server(() => {
    outcomes = play_season(1, 400, Spread { routines: 2, plans: 8 })
    for verdict in [
      "senseless", "elsewhere", "not_pending", "overlap", "too_fast", "too_close", "stale",
      "overwrote", "of 0", "of 1", "of 2",
    ] {
      expect (verdict, outcomes.has("plan {verdict}")) == (verdict, true)
    }
  })
}

test "old revisions among new ones are approved, tried and adopted as the model says" (seed: u64) {
  set_time_limit(5m)
  spread = Spread { routines: 1, counts: 2, plans: 6, has_old: true }
  with_server(() => _ = play_season(seed, 40, spread))
}
