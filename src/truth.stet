// What the claims mean by a missing entry, a true place and a reused number. These terms speak only
// of the journal's entries and the snapshot, and share no logic with the code that they judge.
import ./items { Span }
import ./journal { Entry }

// Whether the journal has an entry for this time, or it's the snapshot's.
pub spec fn is_recorded(entries: [Entry], snapshot_at: Int, at: Int) -> Bool {
  at == snapshot_at or any entry in entries { entry.at == at }
}

// A journal may start at any number, so only those after its first entry can be missing.
pub spec fn is_missing(entries: [Entry], snapshot_at: Int, at: Int) -> Bool {
  entries.size > 0
    and entries[0].at < at < snapshot_at
    and not is_recorded(entries, snapshot_at, at)
}

pub spec fn is_complete(span: Span, entries: [Entry], snapshot_at: Int) -> Bool {
  every at in span.first..=span.last { is_recorded(entries, snapshot_at, at) }
}
