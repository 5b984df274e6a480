import ./model { Change }

fn timeline_after(changes: [Change], lost: [u8]) -> Timeline {
  server = model.run(changes)
  timeline.build(server.journal(lost), server.snapshot()).0
}

fn sample_file() -> List<u8> {
  encode(timeline_after([:create_deep(:a), :create_deep(:b), :change(0), :move(1, 0, :c)], [2]))
}

test "a standalone journal reads back" (changes: List<Change>, lost: List<u8>) {
  known = timeline_after(changes, lost)
  expect decode(encode(known)) == known
}

test "a changed byte or a missing end is noticed" {
  file = sample_file()
  for index in 0..file.size {
    var changed = copy file
    changed[index] ^= 1
    expect decode(changed) fails Damaged {}
    expect decode(file[..index]) fails Damaged {}
  }
}
