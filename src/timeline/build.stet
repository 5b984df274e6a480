// Builds the timeline from a journal's entries and the later snapshot.
part of timeline

pub data StaleSnapshot { snapshot_entry: Time, journal_entry: Time }

StaleSnapshot is Shown {
  fn text(self) -> LogLine {
    "the snapshot was taken at entry {@snapshot_entry}, but the journal goes on to {@journal_entry}"
  }
}

// Splits the time from the first entry to the snapshot into runs with no entry missing.
fn stretches_of(entries: [Entry], snapshot_at: Time) -> List<Span> {
  require every index in 1..entries.size { entries[index - 1].at < entries[index].at }
  require entries.is_empty() or entries[entries.size - 1].at < snapshot_at

  claim result.size > 0 and result[result.size - 1].last == snapshot_at
  claim result[0].first == (entries.first()?.at else snapshot_at)
  claim are_ascending(result)
  claim every stretch in result { is_complete(stretch, entries, snapshot_at) }
  claim every entry in entries {
    any stretch in result { stretch.has(entry.at) }
  }

  var stretches = List<Span>(), current = Span { first: snapshot_at, last: snapshot_at }
  for index, entry in reverse entries {
    invariant current.first == (entries.get(index)?.at else snapshot_at)
    invariant every stretch in stretches { current.last < stretch.first }

    invariant every done in entries[index..] {
      current.has(done.at) or any stretch in stretches { stretch.has(done.at) }
    }

    if entry.at + 1 == current.first {
      current.first = entry.at
    } else {
      stretches.push(current)
      current = Span { first: entry.at, last: entry.at }
    }
  }

  stretches.push(current)
  stretches.reverse()
  stretches
}

fn gaps_between(stretches: [Span]) -> List<Span> {
  require stretches.size > 0
  proved require are_ascending(stretches)

  claim every at: Int {
    result.any(gap => gap.has(at))
      == (stretches[0].first <= at <= stretches[stretches.size - 1].last
        and not stretches.any(stretch => stretch.has(at)))
  }

  var gaps = List<Span>()
  for index in 1..stretches.size {
    gaps.push(Span { first: stretches[index - 1].last + 1, last: stretches[index].first - 1 })
  }

  gaps
}

fn sightings_of(
  take entries: List<Entry>,
  take latest: Snapshot,
  stretches: [Span],
) -> Map<Number, List<Sighting>> {
  require stretches.size > 0 and stretches[stretches.size - 1].last == latest.time()

  // No sighting is made up, and no entry or row of the snapshot is left out.
  claim every item, own in result {
    every sighting in own {
      stretches.has(sighting.stretch) and is_genuine(item, sighting, entries, latest)
    }
  }

  claim every entry in entries {
    result.get(entry.item) is some(own) and is_sighted(entry, own)
  }

  claim every listed in latest.items { is_sighted_at(result, listed.number, latest.time()) }

  var sightings = Map<Number, List<Sighting>>()
  for index, entry in take entries {
    invariant every number, own in sightings {
      every sighting in own {
        stretches.has(sighting.stretch) and is_genuine(number, sighting, old entries, latest)
      }
    }

    invariant every done in (old entries)[..index] {
      sightings.get(done.item) is some(own) and is_sighted(done, own)
    }

    Entry { at, action, item, place } = take entry
    stretch = stretches[stretches.partition_point(each => each.last < at)]
    sightings.get_or_insert(item, []).push(Sighting { at, action, place, stretch })
  }

  stretch = stretches[stretches.size - 1]
  for index, listed in latest.items {
    invariant every done in latest.items[..index] {
      is_sighted_at(sightings, done.number, stretch.last)
    }

    invariant every number, own in sightings {
      every each in own {
        stretches.has(each.stretch) and is_genuine(number, each, old entries, latest)
      }
    }

    invariant every done in old entries {
      sightings.get(done.item) is some(own) and is_sighted(done, own)
    }

    place = Place { parent: listed.parent, name: listed.name }
    sighting = Sighting { at: stretch.last, action: :changed, place, stretch }
    sightings.get_or_insert(listed.number, []).push(sighting)
  }

  sightings
}

fn stays_of(
  sightings: Map<Number, List<Sighting>>,
  start: Time,
  final_stretch: Span,
) -> (Map<Number, List<Stay>>, List<Conflict>) {
  claim every item, track in result.0 {
    sightings.get(item) is some(own) and rewind.follows(track, own)
  }

  claim every item, _ in sightings { result.0.has(item) }

  var stays = Map<Number, List<Stay>>(), found = List<Conflict>()
  for item, own in sightings {
    track = rewind.track(own, start, final_stretch)
    for at in track.conflicts { found.push(Conflict { at, item, kind: :unexplained }) }
    stays[item] = track.stays
  }

  (stays, found)
}

// `entries` are in order of time.
pub fn build(take entries: List<Entry>, take latest: Snapshot) -> (Timeline, List<Conflict>) {
  claim fails == (entries.last() is some(last) and last.at > latest.last_entry)

  // No event is made up.
  claim if succeeds {
    result.0.snapshot_at == latest.last_entry + 1
      and result.0.unlisted.is_empty()
      and every event in result.0.events {
        any entry in entries {
          entry.at == event.at and entry.action == event.action and entry.item == event.item
        }
      }
  }

  claim if succeeds {
    result.0.start == (entries.first()?.at else latest.last_entry + 1)
  }

  // The gaps are just the missing entries.
  claim if succeeds {
    every at: Int {
      result.0.is_in_gap(at) == is_missing(entries, latest.last_entry + 1, at)
    }
  }

  claim if succeeds {
    every item, track in result.0.stays {
      every stay in track { stay.is_guess or is_certain(item, stay, entries, latest) }
    }
  }

  // Not everything is a guess: each entry is certain for its own item.
  claim if succeeds {
    every entry in entries {
      result.0.stays.get(entry.item) is some(track)
        and any stay in track { not stay.is_guess and stay.span.has(entry.at) }
    }
  }

  // So is each row of the snapshot.
  claim if succeeds {
    every listed in latest.items {
      result.0.stays.get(listed.number) is some(track)
        and any stay in track { not stay.is_guess and stay.span.has(latest.last_entry + 1) }
    }
  }

  claim if succeeds {
    every item, track in result.0.stays { keeps_owners_apart(item, track, entries) }
  }

  if entries.last() is some(last) and last.at > latest.last_entry {
    fail StaleSnapshot { snapshot_entry: latest.last_entry, journal_entry: last.at }
  }

  snapshot_at = latest.time()
  events = entries.map(entry => Event { at: entry.at, action: entry.action, item: entry.item })
  stretches = stretches_of(entries, snapshot_at)
  gaps = gaps_between(stretches)
  start = stretches[0].first
  final_stretch = stretches[stretches.size - 1]
  sightings = sightings_of(entries, latest, stretches)
  (stays, unexplained) = stays_of(sightings, start, final_stretch)
  prove every item, track in stays {
    every stay in track {
      if not stay.is_guess { is_certain(item, stay, old entries, old latest) }
    }
  } by {
    backed_stays_are_certain(item, stay, sightings[item], old entries, old latest)
  }

  prove every item, track in stays { keeps_owners_apart(item, track, old entries) } by {
    lives_have_one_owner(item, track, sightings[item], old entries)
  }

  (orphaned, orphan_conflicts) = conflicts.orphans(stays, sightings, final_stretch)
  folder = history.of_root(snapshot_at)
  known = Timeline { events, gaps, stays, snapshot_at, orphaned, folder, start }
  var found =
    unexplained + orphan_conflicts + conflicts.half_moves(known.events) + conflicts.circles(known)
  found.sort_by_int(conflict => conflict.at)
  (known, found)
}

// Rule 1 of NOTES.md, from the entries to the route. Whatever really happened on the server, a part
// that isn't doubtful has the name and the parent that its item had at that time.
pub proof fn undoubted_parts_are_true(
  past: Past,
  entries: List<Entry>,
  latest: Snapshot,
  item: Number,
  at: Time,
) {
  require truth.could_explain(past, entries, latest)
  claim if build(entries, latest) returns (known, _) {
    every part in known.route(item, at).parts {
      part.is_doubtful or past.place_of(part.item, at) == part.stay.place
    }
  }

  if build(entries, latest) returns (known, _) {
    prove every part in known.route(item, at).parts {
      if not part.is_doubtful { past.place_of(part.item, at) == part.stay.place }
    } by {
      truth.certain_stays_are_true(past, entries, latest, part.item, part.stay)
    }
  }
}

// ## From one number's sightings to the journal's entries

// The sighting is one of the item's entries, or its row in the snapshot.
spec fn is_genuine(item: Number, sighting: Sighting, entries: [Entry], latest: Snapshot) -> Bool {
  (sighting.at == latest.last_entry + 1 and truth.is_listed(latest, item, sighting.place))
    or any entry in entries {
      entry.item == item and entry.at == sighting.at and entry.place == sighting.place
    }
}

spec fn is_sighted(entry: Entry, own: [Sighting]) -> Bool {
  any sighting in own { sighting.at == entry.at and sighting.action == entry.action }
}

spec fn is_sighted_at(sightings: Map<Number, List<Sighting>>, item: Number, at: Int) -> Bool {
  sightings.get(item) is some(own) and any sighting in own { sighting.at == at }
}

// These are all of the item's sightings, and their stretches have no entry missing.
spec fn are_sightings_of(
  item: Number,
  own: [Sighting],
  entries: [Entry],
  latest: Snapshot,
) -> Bool {
  (every entry in entries { entry.item != item or is_sighted(entry, own) })
    and every sighting in own {
      is_genuine(item, sighting, entries, latest)
        and is_complete(sighting.stretch, entries, latest.last_entry + 1)
    }
}

proof fn backed_stays_are_certain(
  item: Number,
  stay: Stay,
  own: [Sighting],
  entries: [Entry],
  latest: Snapshot,
) {
  require are_sightings_of(item, own, entries, latest), rewind.is_backed(stay, own)
  claim is_certain(item, stay, entries, latest)
}

spec fn keeps_owners_apart(item: Number, track: [Stay], entries: [Entry]) -> Bool {
  every earlier in track {
    every later in track {
      earlier.life != later.life
        or truth.has_one_owner(item, earlier.span.first, later.span.last, entries)
    }
  }
}

proof fn lives_have_one_owner(item: Number, track: [Stay], own: [Sighting], entries: [Entry]) {
  require every entry in entries { entry.item != item or is_sighted(entry, own) }
  require rewind.follows(track, own)
  claim keeps_owners_apart(item, track, entries)
}
