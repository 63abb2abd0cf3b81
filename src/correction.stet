// The record of a correction to the yard's log: who changed which stays, how and why.
import ./calendar { Day }
import ./visit { Visit }

// A stay that was forgotten has no `before`, and one that was removed has no `after`.
pub data Change { id: Text, before: Visit?, after: Visit? }

pub data Correction { id: Text, day: Day, by: Text, reason: Text, changes: List<Change> }

// The earliest day whose events it changed.
pub fn Correction.first_change(self) -> Day? {
  @changes.filter_map(change => visit.first_change(change.before, change.after)).min()
}
