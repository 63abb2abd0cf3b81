// The record of a correction to the yard's log: who changed which stays, how and why.
import ./calendar { Day }
import ./stay { Stay }

// A stay that was forgotten has no `before`, and one that was removed has no `after`.
pub data Change { id: Text, before: Stay?, after: Stay? }

pub data Correction { id: Text, day: Day, by: Text, reason: Text, changes: List<Change> }

// The earliest day whose events it changed.
pub fn Correction.first_change(self) -> Day? {
  @changes.filter_map(change => stay.first_change(change.before, change.after)).min()
}
