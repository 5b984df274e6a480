import ./samples { entry, journal_file }

// Each of these takes 33 bytes.
fn three_entries() -> List<Entry> {
  [entry(1, :created, 7, 0, "a"), entry(2, :changed, 7, 0, "a"), entry(3, :deleted, 7, 0, "a")]
}

test "an entry reads back, unless the format rules it out" (written: Entry) {
  is_valid = written.at < 1 << 62 and written.item != 0 and items.is_name(written.place.name)
  found = decode(journal_file([written]))
  expect found.entries == if is_valid { [written] } else { [] }
  expect found.damage.is_empty() == is_valid
}

test "a damaged byte loses just its own entry" {
  var file = journal_file(three_entries())
  index = each(0..3)
  file[8 + 33 * index + each(0..33)] ^= each(1, 0x80)

  var entries = three_entries()
  _ = entries.remove(index)
  expect decode(file) == Journal { entries, damage: [Damage { offset: 8 + 33 * index, size: 33 }] }
}

test "a journal that's cut short keeps its whole entries" {
  size = each(1..33)
  found = decode(journal_file(three_entries())[..74 + size])
  expect found.entries == three_entries()[..2]
  expect found.damage == [Damage { offset: 74, size }]
}

test "entries have to be in order" {
  at = each(4, 5)
  file = journal_file([entry(5, :changed, 7, 0, "a"), entry(at, :changed, 7, 0, "a")])
  expect decode(file) fails :out_of_order(5, _)
}

expect decode("") fails :not_a_journal
expect decode("CHGJRNL1") == Journal { entries: [], damage: [] }
