// The record of a correction to the yard's log: who changed which stays, how and why.
import ./calendar { Day }
import ./visit { Visit }

// A stay that was forgotten has no `before`, and one that was removed has no `after`.
pub data Change { id: Text, before: Visit?, after: Visit? }

pub data Correction { id: Text, day: Day, by: Text, reason: Text, changes: List<Change> }
