// What the claims mean by a missing entry, a true place and a reused number. These terms speak only
// of the journal's entries and the snapshot, and share no logic with the code that they judge.
import ./items { Number, Place, Span, Time }
import ./journal { Entry }
import ./rewind { Stay }
import ./snapshot { Snapshot }

// Whether the journal has an entry for this time, or it's the snapshot's.
pub spec fn is_recorded(entries: [Entry], snapshot_at: Int, at: Int) -> Bool {
  at == snapshot_at or any entry in entries { entry.at == at }
}

// A journal may start at any number, so only those after its first entry can be missing.
pub spec fn is_missing(entries: [Entry], snapshot_at: Int, at: Int) -> Bool {
  entries.size > 0
    and entries[0].at < at < snapshot_at
    and not is_recorded(entries, snapshot_at, at)
}

pub spec fn is_complete(span: Span, entries: [Entry], snapshot_at: Int) -> Bool {
  every at in span.first..=span.last { is_recorded(entries, snapshot_at, at) }
}

// Whether this entry changes its item's place between `at` and `at + 1`.
spec fn takes_effect_after(entry: Entry, at: Int) -> Bool {
  match entry.action {
    :deleted => entry.at == at
    :created | :moved_to => entry.at == at + 1
    :changed | :moved_from => false
  }
}

pub spec fn is_listed(latest: Snapshot, item: Number, place: Place) -> Bool {
  any row in latest.items {
    row.number == item and row.parent == place.parent and row.name == place.name
  }
}

// What really happened on the server: for each time, where each item was.
pub data Past { trees: Map<Time, Map<Number, Place>> }

pub spec fn Past.place_of(self, item: Number, at: Time) -> Place? { (try @trees.get(at)).get(item) }

// Whether a server with this past could have written the journal and the snapshot. Inside a gap,
// anything may have happened.
pub spec fn could_explain(past: Past, entries: [Entry], latest: Snapshot) -> Bool {
  end = latest.last_entry + 1
  fits_entries = every entry in entries { past.place_of(entry.item, entry.at) == entry.place }
  fits_snapshot = every row in latest.items {
    past.place_of(row.number, end) == Place { parent: row.parent, name: row.name }
  }

  fits_entries and fits_snapshot and every at in 0..items.sequence_limit {
    every item: Number {
      past.place_of(item, at) == past.place_of(item, at + 1)
        or not is_recorded(entries, end, at)
        or not is_recorded(entries, end, at + 1)
        or any entry in entries { entry.item == item and takes_effect_after(entry, at) }
    }
  }
}

pub spec fn was_seen(item: Number, stay: Stay, entries: [Entry], latest: Snapshot) -> Bool {
  (stay.span.has(latest.last_entry + 1) and is_listed(latest, item, stay.place))
    or any entry in entries {
      entry.item == item and entry.place == stay.place and stay.span.has(entry.at)
    }
}

pub spec fn is_undisturbed(item: Number, span: Span, entries: [Entry]) -> Bool {
  every entry in entries {
    every at in span.first..span.last { entry.item != item or not takes_effect_after(entry, at) }
  }
}

// The item was seen there, and in all that time no entry is missing and none changes its place.
pub spec fn is_certain(item: Number, stay: Stay, entries: [Entry], latest: Snapshot) -> Bool {
  was_seen(item, stay, entries, latest)
    and is_complete(stay.span, entries, latest.last_entry + 1)
    and is_undisturbed(item, stay.span, entries)
}

pub proof fn certain_stays_are_true(
  past: Past,
  entries: [Entry],
  latest: Snapshot,
  item: Number,
  stay: Stay,
) {
  require could_explain(past, entries, latest), is_certain(item, stay, entries, latest)
  claim every at in stay.span.first..=stay.span.last { past.place_of(item, at) == stay.place }

  Span { first, last } = stay.span
  prove every at in first..last { past.place_of(item, at) == past.place_of(item, at + 1) }
  prove every at in first..=last { past.place_of(item, at) == past.place_of(item, first) }
}

// Whether the journal shows no change of the number's owner from `first` to `last`. It may be
// created at the first of those times and deleted at the last, but at no other.
pub spec fn has_one_owner(item: Number, first: Int, last: Int, entries: [Entry]) -> Bool {
  every entry in entries {
    entry.item != item or match entry.action {
      :created => not first < entry.at <= last
      :deleted => not first <= entry.at < last
      :changed | :moved_from | :moved_to => true
    }
  }
}
