// Looks up gaps, events, stays and lives, by binary search.
part of timeline

// ## Gaps and events

pub spec fn Timeline.is_in_gap(self, at: Int) -> Bool { @gaps.any(gap => gap.has(at)) }

pub fn Timeline.gap_at(self, at: Int) -> Span? {
  claim if result is some(found) { found.has(at) and @gaps.has(found) } else { not @is_in_gap(at) }

  gap = try @gaps.get(@gaps.partition_point(each => each.last < at))
  if gap.has(at) { gap } else { none }
}

// What's left of the times from `first` to `last`, once neither end is in a gap.
pub fn Timeline.trimmed(self, first: Int, last: Int) -> Span? {
  claim if result is some(span) {
    first <= span.first
      and span.last <= last
      and not @is_in_gap(span.first)
      and not @is_in_gap(span.last)
  }

  claim every at in first..=last { @is_in_gap(at) or (result is some(span) and span.has(at)) }

  // No two gaps touch, so one step leaves them all.
  proof gaps_are_apart(self)
  from = if @gap_at(first) is some(gap) { gap.last + 1 } else { first }
  to = if @gap_at(last) is some(gap) { gap.first - 1 } else { last }
  if from <= to { Span { first: from, last: to } } else { none }
}

pub fn Timeline.has_event(self, at: Int, action: Action, item: Number) -> Bool {
  event = Event { at, action, item }
  @events.get(@events.partition_point(each => each.at < at)) == event or @unlisted.has(event)
}

// ## Stays

pub fn Timeline.stay_at(self, item: Number, at: Int) -> read Stay? {
  claim if result is some(found) {
    found.span.has(at) and @stays.get(item) is some(track) and track.has(found)
  }

  claim if @stays.get(item) is some(track) {
    every each in track {
      if each.span.has(at) { result == each }
    }
  }

  proof stays_are_sorted(self, item)
  stay_in(try @stays.get(item), at)
}

fn stay_in(stays: [Stay], at: Int) -> read Stay? {
  stay = try stays.get(stays.partition_point(each => each.span.last < at))
  if stay.span.has(at) { stay } else { none }
}

// The number's first stay that isn't a guess, and isn't over by this time.
pub fn Timeline.next_sure_stay(self, item: Number, at: Int) -> read Stay? {
  stays = try @stays.get(item)
  stays[stays.partition_point(each => each.span.last < at)..].first_where(each => not each.is_guess)
}

// The number's last stay that isn't a guess, and is over by this time.
pub fn Timeline.last_sure_stay(self, item: Number, at: Int) -> read Stay? {
  stays = try @stays.get(item)
  stays[..stays.partition_point(each => each.span.last < at)].last_where(each => not each.is_guess)
}

// The number's stays that overlap this span, oldest first.
pub fn Timeline.stays_during(self, item: Number, span: Span) -> [Stay] {
  claim every at in span.first..=span.last {
    if @stay_at(item, at) is some(stay) { result.has(stay) }
  }

  claim every stay in result { @stays.get(item) is some(track) and track.has(stay) }
  claim are_sorted(result)

  proof stays_are_sorted(self, item)
  stays = @stays.get(item) else return []
  first = stays.partition_point(stay => stay.span.last < span.first)
  stays[first..stays.partition_point(stay => stay.span.first <= span.last)]
}

// ## Lives

// All the stays of one item, oldest first.
pub fn Timeline.life_stays(self, item: Number, life: Time) -> [Stay] {
  claim every stay in result {
    stay.life == life and @stays.get(item) is some(track) and track.has(stay)
  }

  claim if @stays.get(item) is some(track) {
    every stay in track { stay.life != life or result.has(stay) }
  }

  claim are_sorted(result)

  proof stays_are_sorted(self, item)
  stays_of_life(@stays.get(item) else return [], life)
}

fn stays_of_life(stays: [Stay], life: Time) -> [Stay] {
  // Most numbers have only one life, and a route asks this for each of its guesses.
  if stays.first()?.life == life and stays.last()?.life == life { return stays }

  first = stays.partition_point(stay => stay.life < life)
  stays[first..stays.partition_point(stay => stay.life <= life)]
}

// A life comes once for each of its stays.
pub fn Timeline.all_lives(self) -> List<LifeKey> {
  claim every item, track in @stays {
    every stay in track { result.has((item, stay.life)) }
  }

  var lives = List<LifeKey>()
  for item, stays in @stays {
    for stay in stays { lives.push((item, stay.life)) }
  }

  lives
}

// The item that had this number at this time is one of these.
pub spec fn Timeline.is_in_lives(self, lives: Set<LifeKey>, item: Number, at: Int) -> Bool {
  @stay_at(item, at) is some(stay) and lives.has((item, stay.life))
}

pub spec fn Timeline.is_in_one_life(self, item: Number, span: Span) -> Bool {
  @stays.get(item) is some(track) and any earlier in track {
    any later in track {
      earlier.life == later.life
        and earlier.span.first <= span.first
        and span.last <= later.span.last
    }
  }
}

// From the first to the last stay of the item that had this number at this time.
pub fn Timeline.life_span(self, item: Number, at: Int) -> Span? {
  claim (result is none) == (@stay_at(item, at) is none)
  claim if result is some(span) { span.has(at) and @is_in_one_life(item, span) }

  life_span_in(try @stays.get(item), at)
}

fn life_span_in(track: [Stay], at: Int) -> Span? {
  proved require are_sorted(track)
  claim never panics

  stays = stays_of_life(track, (try stay_in(track, at)).life)
  Span { first: stays[0].span.first, last: stays[stays.size - 1].span.last }
}
