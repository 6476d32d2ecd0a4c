// The requests that scenes send about routines, and their bodies.
import json
import server/scenarios { Reply }
import ./people { Person, Troupe }

// ## Bodies

pub fn limits(tempo: Int = 120, min_spacing: Int = 50, top_speed: Int = 300) -> Text {
  json.object()
    .put("tempo", tempo)
    .put("min_spacing", min_spacing)
    .put("top_speed", top_speed)
    .finish()
}

pub fn at(dancer: Person, count: Int, x: Int, y: Int) -> Text {
  spot = json.object().put("x", x).put("y", y)
  json.object().put("dancer_id", dancer.id).put("count", count).object("spot", spot).finish()
}

pub fn removal(dancer: Person, count: Int) -> Text {
  json.object().put("dancer_id", dancer.id).put("count", count).raw("spot", "null").finish()
}

fn with_changes(each_change: [Text]) -> Text {
  json.object().raw("changes", "[{each_change.join(",")}]").finish()
}

pub fn plan(revision_ids: [Int], each_change: [Text] = [], new_limits: Str = "\{}") -> Text {
  json.object()
    .put("revisions", revision_ids)
    .raw("changes", "[{each_change.join(",")}]")
    .raw("limits", new_limits)
    .finish()
}

// ## Writing

pub fn post_routine(by: Person, name: Str, with_limits: Str = limits()) -> Reply {
  by.client.post("/routines", json.object().put("name", name).raw("limits", with_limits).finish())
}

pub fn place(by: Person, routine: Int, each_change: [Text]) -> Reply {
  by.client.post("/routines/{routine}/placements", with_changes(each_change))
}

pub fn propose(by: Person, routine: Int, each_change: [Text]) -> Reply {
  by.client.post("/routines/{routine}/revisions", with_changes(each_change))
}

pub fn decide(by: Person, revision: Int, verb: Str) -> Reply {
  by.client.post("/revisions/{revision}/{verb}", "")
}

// ## Reading

pub fn chart(troupe: Troupe, routine: Int) -> Text {
  troupe.choreographer.client.get("/routines/{routine}/chart").body
}

pub fn own_path(dancer: Person, routine: Int) -> Text {
  dancer.client.get("/routines/{routine}/my-path").json_at("placements")
}

pub fn status_of(troupe: Troupe, revision: Int) -> Text {
  troupe.captain.client.get("/revisions/{revision}").text_at("revision.status")
}

// One line for each revision on the page.
pub fn summarize(page: Reply) -> List<Text> {
  json.parse(page.body).at("items").items().map(item => {
    dancers = item.at("dancers").items().map(dancer => dancer.at("name").text()).join(", ")
    "{item.at("routine_name").text()}, {item.at("proposed_by").at("name").text()}: {dancers}"
  })
}

// ## Routines and revisions to start from

// Ann and Bo start four meters apart.
pub fn add_duet(troupe: Troupe, name: Str = "Duet") -> Int {
  id = post_routine(troupe.choreographer, name).int_at("id")
  opening = [at(troupe.ann, 0, -200, 0), at(troupe.bo, 0, 200, 0)]
  expect place(troupe.choreographer, id, opening).status() == 200
  id
}

// Each sends one dancer to the middle of the floor.
pub fn propose_rivals(troupe: Troupe, routine: Int) -> List<Int> {
  [troupe.ann, troupe.bo].map(dancer => {
    propose(troupe.captain, routine, [at(dancer, 8, 0, 0)]).int_at("id")
  })
}
