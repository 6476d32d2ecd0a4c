// One team and one routine, for a scene that sends many requests about it.
import server/scenarios { Reply }
import ./people { Person, Troupe, add_member, add_troupe }
import ./requests { decide, place, post_routine, propose }

// P and Q are the troupe's two dancers, and T is a third, who was added after them.
pub data Stage { troupe: Troupe, routine: Int, p: Person, q: Person, t: Person }

// The routine is empty.
pub fn Stage.new() -> Stage {
  troupe = add_troupe()
  Stage.of(troupe, post_routine(troupe.choreographer, "Finale").int_at("id"))
}

pub fn Stage.of(take troupe: Troupe, routine: Int) -> Stage {
  t = add_member(troupe.choreographer, "Tam", "dancer")
  Stage { routine, p: troupe.ann, q: troupe.bo, t, troupe }
}

// ## The choreographer's requests

pub fn Stage.make(self, each_change: [Text]) {
  expect place(@troupe.choreographer, @routine, each_change).status() == 200
}

pub fn Stage.set_limits(self, body: Str) -> Reply {
  @troupe.choreographer.client.patch("/routines/{@routine}/limits", body)
}

pub fn Stage.approve(self, revision: Int, query: Str = "") -> Reply {
  decide(@troupe.choreographer, revision, "approve{query}")
}

pub fn Stage.send(self, route: Str, body: Str) -> Reply {
  @troupe.choreographer.client.post("/routines/{@routine}/{route}", body)
}

pub fn Stage.adopt(self, body: Str, query: Str = "") -> Reply { @send("adopt{query}", body) }

// ## The captain's requests

// Returns the revision's id.
pub fn Stage.suggest(self, each_change: [Text]) -> Int {
  propose(@troupe.captain, @routine, each_change).int_at("id")
}

pub fn Stage.trial(self, body: Str) -> Reply {
  @troupe.captain.client.post("/routines/{@routine}/trial", body)
}

pub fn Stage.read(self, part: Str) -> Reply {
  @troupe.captain.client.get("/routines/{@routine}{part}")
}
