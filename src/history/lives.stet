// Splits lives into their histories, for an account.
part of history

// All of one life, before it's split at any gap.
fn life_as_piece(known: Timeline, item: Number, life: Time) -> History? {
  claim if result is some(piece) {
    piece.item == item and is_of_life(known, piece, life) and is_piece(known, piece)
  }

  claim every at: Int {
    if known.stay_at(item, at)?.life == life and not known.is_in_gap(at) {
      result is some(piece) and piece.span.has(at)
    }
  }

  proof timeline.stays_are_sorted(known, item)
  stays = known.life_stays(item, life)
  span = try known.trimmed((try stays.first()).span.first, (try stays.last()).span.last)
  History { item, span }
}

fn lives_as_pieces(known: Timeline, lives: Set<LifeKey>) -> List<History> {
  claim are_all_disjoint(result) and covers(result, known, lives)
  claim every each in result { is_piece(known, each) }

  var histories = List<History>()
  for (item, life) in lives {
    invariant are_all_disjoint(histories)
    invariant every each in histories {
      is_piece(known, each) and any done: Time {
        not _rest.has((each.item, done)) and is_of_life(known, each, done)
      }
    }

    invariant every number: Number {
      every at: Int {
        if is_wanted(known, lives, number, at)
            and known.stay_at(number, at) is some(stay)
            and not _rest.has((number, stay.life)) {
          has_time(histories, number, at)
        }
      }
    }

    proof timeline.stays_are_sorted(known, item)
    if life_as_piece(known, item, life) is some(piece) { histories.push(piece) }
  }

  histories
}

// Cuts out each history that's more than a guess. What's left between them stays in one piece.
fn Crossings.split(edit self, known: Timeline, life: History) -> List<History> {
  proved require @are_sound(known), is_piece(known, life)
  claim @are_sound(known)
  claim are_all_disjoint(result) and has_times(result, known, [life])
  claim every each in result { is_part_of(each, life) and is_full_or_guessed(known, each) }

  item = life.item
  var pieces = List<History>(), rest = life
  while rest.first_certain(known) is some(time) {
    invariant @are_sound(known) and is_piece(known, rest) and is_part_of(rest, life)
    invariant are_all_disjoint(pieces)
    invariant every each in pieces {
      is_part_of(each, life)
        and is_full_or_guessed(known, each)
        and each.span.last < rest.span.first
    }

    invariant every at in life.span.first..rest.span.first {
      known.is_in_gap(at) or has_time(pieces, item, at)
    }

    found = @follow(known, rest, time)
    if known.trimmed(rest.span.first, found.span.first - 1) is some(span) {
      proof remains_are_pieces(known, rest, found, History { item, span })
      proof guessed_pieces_hold_only_guesses(known, History { item, span })
      pieces.push(History { item, span })
    }

    pieces.push(found)
    span = known.trimmed(found.span.last + 1, rest.span.last) else return pieces
    proof remains_are_pieces(known, rest, found, History { item, span })
    rest.span = span
  }

  proof guessed_pieces_hold_only_guesses(known, rest)
  pieces.push(rest)
  pieces
}

// Every history in these lives, once each. But those that are only a guess are
// joined where they're next to each other, since there may be one for every gap.
pub fn of_lives(known: Timeline, lives: Set<LifeKey>) -> List<History> {
  claim are_all_disjoint(result) and covers(result, known, lives)
  claim every each in result { is_full_or_guessed(known, each) }

  var histories = List<History>(), crossings = Crossings {}
  pieces = lives_as_pieces(known, lives)
  for index, life in pieces {
    invariant has_times(histories, known, pieces[..index])
    invariant every each in histories {
      is_full_or_guessed(known, each) and any done in 0..index { is_part_of(each, pieces[done]) }
    }

    histories += crossings.split(known, life)
  }

  histories
}

// ## Each time of each life is in one history

spec fn has_times(histories: [History], known: Timeline, others: [History]) -> Bool {
  every item: Number {
    every at: Int {
      if has_time(others, item, at) and not known.is_in_gap(at) { has_time(histories, item, at) }
    }
  }
}

spec fn is_wanted(known: Timeline, lives: Set<LifeKey>, item: Number, at: Int) -> Bool {
  not known.is_in_gap(at) and known.is_in_lives(lives, item, at)
}

pub spec fn covers(histories: [History], known: Timeline, lives: Set<LifeKey>) -> Bool {
  every item: Number {
    every at: Int {
      if is_wanted(known, lives, item, at) { has_time(histories, item, at) }
    }
  }
}

spec fn is_of_life(known: Timeline, found: History, life: Time) -> Bool {
  known.stays.get(found.item) is some(track)
    and (any earlier in track {
      earlier.life == life and earlier.span.first <= found.span.first
    })
    and any later in track { later.life == life and found.span.last <= later.span.last }
}

// All that's outside the gaps from `first` to `last` is in the span, and nothing else is.
spec fn is_trimmed(known: Timeline, span: Span, first: Int, last: Int) -> Bool {
  first <= span.first
    and span.last <= last
    and not known.is_in_gap(span.first)
    and not known.is_in_gap(span.last)
    and every at in first..=last { known.is_in_gap(at) or span.has(at) }
}

// What's left before or after one piece of another is a piece too.
proof fn remains_are_pieces(known: Timeline, outer: History, inner: History, left: History) {
  require is_piece(known, outer), is_piece(known, inner), is_part_between_gaps(known, inner, outer)
  require left.item == outer.item
  require is_trimmed(known, left.span, outer.span.first, inner.span.first - 1)
    or is_trimmed(known, left.span, inner.span.last + 1, outer.span.last)
  claim is_piece(known, left)
}

// No trail leaves a piece, so if the piece is only a guess then so is each trail in it.
proof fn guessed_pieces_hold_only_guesses(known: Timeline, piece: History) {
  require is_piece(known, piece), is_only_guess(known, piece)
  claim is_full_or_guessed(known, piece)
}
