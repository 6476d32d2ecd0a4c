// Whom the pending revisions would move.
import keys
import server/scenarios
import /src/main { fake_keys, with_server }
import ./people { Troupe, add_member, add_troupe }
import ./requests { add_duet, at, decide, place, propose, propose_rivals, summarize }

with scenarios
with Keys, keys.KeyChecks = fake_keys()

test "a choreographer sees who pending revisions would move, and who proposed each" {
  with_server(() => {
    (troupe, rivals) = (add_troupe(), add_troupe("Rockets"))
    Troupe { choreographer, captain, ann, bo } = troupe
    (first, second) = (add_duet(troupe, "Opener"), add_duet(troupe, "Finale"))
    other = add_member(choreographer, "Other", "captain")
    _ = propose_rivals(rivals, add_duet(rivals))

    _ = propose(captain, second, [at(bo, 8, 200, 100), at(ann, 8, -200, 100), at(ann, 16, 0, 0)])
    _ = propose(other, first, [at(bo, 8, 300, 0), at(ann, 8, -200, 0)])  // Ann is there already.
    for (by, verb) in [
      (choreographer, "approve"),
      (choreographer, "decline"),
      (captain, "withdraw"),
    ] {
      decided = propose(captain, first, [at(captain, 0, 0, 900)]).int_at("id")
      expect decide(by, decided, verb).status() == 200
    }

    expected: List<Text> = ["Opener, Other: Comets Bo", "Finale, Comets Cap: Comets Ann, Comets Bo"]
    expect summarize(choreographer.client.get("/pending-moves")) == expected
    expect captain.client.get("/pending-moves").status() == 403

    page = choreographer.client.get("/pending-moves?limit=1")
    rest = choreographer.client.get("/pending-moves?after={page.text_at("next")}")
    expect summarize(page) + summarize(rest) == expected

    // The choreographer makes the same move themselves.
    expect place(choreographer, first, [at(bo, 8, 300, 0)]).status() == 200
    expect summarize(choreographer.client.get("/pending-moves"))[0] == "Opener, Other: "
  })
}
