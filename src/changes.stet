// Changes to a chart, as a request sends them and as a row stores them.
import error
import json { Json }
import server/db { Tx }
import ./access { Member }
import ./book
import ./charts { Change, Chart }
import ./paths { Count, Spot }

// They're one value in one column, so a list of them is only ever read or written whole.
pub type ChangeList = distinct List<Change>
pub ChangeList is Json { is_saved = true }

pub type StoredChanges = json.AsText<ChangeList>

pub fn to_store(changes: [Change]) -> StoredChanges {
  claim from_store(result) == changes

  json.AsText(ChangeList(copy changes))
}

pub fn from_store(stored: StoredChanges) -> [Change] { stored.value.value }

// The spot has to be sent, and is null for a removal. So forgetting it can't remove a placement.
pub data SentChange is Json { dancer_id: Int, count: Count, spot: Spot?? }

pub type SentChanges = List<SentChange> where 1 <= it.size <= book.max_changes

// Fails unless each is for one of the team's members, and removes only a placement that the chart
// has. Two for one dancer and count are refused too, unless the caller will merge them.
pub fn read_for(
  caller: Member,
  edit tx: Tx,
  sent: [SentChange],
  chart: Chart,
  allows_repeats: Bool = false,
) -> List<Change> {
  claim if succeeds {
    result.size == sent.size and every i, change in result {
      change.dancer_id == sent[i].dancer_id
        and change.count == sent[i].count
        and sent[i].spot == some(change.spot)
    }
  }

  ids = sent.map(change => change.dancer_id)
  on_team = Set.of(tx.all<Int>("select id from {caller.roster()} where id = any({ids})"))

  var changes = List<Change>(), seen = Set<(Int, Int)>()
  for index, change in sent {
    SentChange { dancer_id, count, spot: sent_spot } = change
    spot = sent_spot else fail invalid(index, "spot", "A change needs a spot, or null.")
    if not on_team.has(dancer_id) {
      fail invalid(index, "dancer_id", "That dancer isn't on the team.")
    }

    if not allows_repeats and seen.has((dancer_id, count)) {
      fail invalid(index, "count", "An earlier change is for the same dancer and count.")
    }

    if spot is none and not (chart.paths.get(dancer_id) is some(path) and path.has_mark(count)) {
      fail invalid(index, "count", "That dancer has no placement there to remove.")
    }

    seen.add((dancer_id, count))
    changes.push(Change { dancer_id, count, spot })
  }

  changes
}

fn invalid(index: Int, field: Str, take reason: error.Sentence) -> error.Error {
  error.with_field(error.bad_request(reason), "changes[{index}].{field}")
}
