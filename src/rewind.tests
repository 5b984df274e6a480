// These journals have entries 1 to 9 and 20 to 29, and the snapshot is at 30.
const early = Span { first: 1, last: 9 }
const late = Span { first: 20, last: 30 }

fn track_of(rows: [(Int, Action, Str)]) -> Track {
  sightings = rows.map(((at, action, name)) => {
    stretch = if at < 10 { early } else { late }
    Sighting { at, action, place: Place { parent: 0, name }, stretch }
  })

  track(sightings, 1, late)
}

fn describe(stay: Stay) -> Text {
  mark = if stay.is_guess { "?" } else { "" }
  "{stay.span.first}-{stay.span.last} {stay.place.name}{mark} ({stay.life})"
}

fn stays_of(rows: [(Int, Action, Str)]) -> Text { track_of(rows).stays.map(describe).join(", ") }

test "the snapshot is certain back to the last gap" {
  expect stays_of([(30, :changed, "a")]) == "1-19 a? (30), 20-30 a (30)"
}

test "a move takes effect at its second entry" {
  expect stays_of([(22, :moved_from, "a"), (23, :moved_to, "b"), (30, :changed, "b")])
    == "1-19 a? (30), 20-22 a (30), 23-30 b (30)"
}

test "a reused number starts a new life, even under the same name" {
  expect stays_of([(2, :deleted, "a"), (4, :created, "a"), (6, :deleted, "a")])
    == "1-2 a (2), 4-6 a (6)"
}

test "a life crosses a gap only if its place is the same on both sides" {
  expect stays_of([(5, :created, "a"), (30, :changed, "a")])
    == "5-9 a (30), 10-19 a? (30), 20-30 a (30)"
  expect stays_of([(5, :created, "a"), (30, :changed, "b")]) == "5-9 a (5), 20-30 b (30)"
}

test "two halves of a move aren't paired across a gap" {
  expect stays_of([(9, :moved_from, "a"), (20, :moved_to, "b"), (21, :deleted, "b")])
    == "1-9 a (9), 10-19 a? (9), 20-21 b (21)"
}

test "a change that neither an entry nor a gap explains is a conflict" {
  expect track_of([(22, :created, "a"), (30, :changed, "b")]).conflicts == [22]
  expect track_of([(22, :deleted, "a"), (30, :changed, "a")]).conflicts == [22]
  expect track_of([(22, :created, "a")]).conflicts == [22]
  expect stays_of([(22, :created, "a")]) == "22-22 a (22), 23-29 a? (22)"
  expect track_of([(5, :created, "a")]).conflicts == []
}
