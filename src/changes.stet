// Changes to a chart, as a request sends them and as a row stores them.
import error
import json { Json }
import server/db { Tx }
import ./access { Member }
import ./book
import ./charts { Change, Chart }
import ./paths { Count, Spot }

// They're one value in one column, so a list of them is only ever read or written whole.
pub type ChangeList = distinct List<Change>
pub ChangeList is Json { is_saved = true }

pub type StoredChanges = json.AsText<ChangeList>

pub fn to_store(changes: [Change]) -> StoredChanges {
  claim from_store(result) == changes

  json.AsText(ChangeList(copy changes))
}

pub fn from_store(stored: StoredChanges) -> [Change] { stored.value.value }

// The spot has to be sent, and is null for a removal. So forgetting it can't remove a placement.
pub data SentChange is Json { dancer_id: Int, count: Count, spot: Spot?? }

pub type SentChanges = List<SentChange> where 1 <= it.size <= book.max_changes

spec fn is_as_sent(changes: [Change], sent: [SentChange]) -> Bool {
  changes.size == sent.size and every i, change in changes {
    change.dancer_id == sent[i].dancer_id
      and change.count == sent[i].count
      and sent[i].spot == some(change.spot)
  }
}

// Fails unless each is for one of the team's members, and removes only a placement that the chart
// has.
pub fn read_all(caller: Member, edit tx: Tx, sent: [SentChange], chart: Chart) -> List<Change> {
  claim if succeeds { is_as_sent(result, sent) }

  on_team = members_among(caller, edit tx, sent)
  var changes = List<Change>()
  for index, one in sent {
    change = read_one(index, one, on_team)
    require_removable(index, change, chart)
    changes.push(change)
  }

  changes
}

// The same, but it also refuses two for one dancer and count. The first fault is the one that's
// named, so that can't be left until the rest have been read.
pub fn read_distinct(
  caller: Member,
  edit tx: Tx,
  sent: [SentChange],
  chart: Chart,
) -> List<Change> {
  claim if succeeds { is_as_sent(result, sent) }

  on_team = members_among(caller, edit tx, sent)
  var changes = List<Change>(), seen = Set<(Int, Int)>()
  for index, one in sent {
    change = read_one(index, one, on_team)
    if seen.has((change.dancer_id, change.count)) {
      fail invalid(index, "count", "An earlier change is for the same dancer and count.")
    }

    require_removable(index, change, chart)
    seen.add((change.dancer_id, change.count))
    changes.push(change)
  }

  changes
}

fn members_among(caller: Member, edit tx: Tx, sent: [SentChange]) -> Set<Int> {
  ids = sent.map(change => change.dancer_id)
  Set.of(tx.all<Int>("select id from {caller.roster()} where id = any({ids})"))
}

fn read_one(index: Int, sent: SentChange, on_team: Set<Int>) -> Change {
  spot = sent.spot else fail invalid(index, "spot", "A change needs a spot, or null.")
  if not on_team.has(sent.dancer_id) {
    fail invalid(index, "dancer_id", "That dancer isn't on the team.")
  }

  Change { dancer_id: sent.dancer_id, count: sent.count, spot }
}

fn require_removable(index: Int, change: Change, chart: Chart) {
  if change.spot is none and chart.spot_of(change.dancer_id, change.count) is none {
    fail invalid(index, "count", "That dancer has no placement there to remove.")
  }
}

fn invalid(index: Int, field: Str, take reason: error.Sentence) -> error.Error {
  error.with_field(error.bad_request(reason), "changes[{index}].{field}")
}
