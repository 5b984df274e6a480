// Reads the directory snapshot, whose layout is in FORMATS.md.
import json { Json }
import ./items { Number, Time, sequence_limit }

pub data Listed { number: Number, parent: Number, name: Text }

pub data Snapshot { last_entry: Time, items: List<Listed> }
  where last_entry < sequence_limit, "last_entry must be below 2^62"

pub Snapshot is Json

// The snapshot has a time of its own, just after its last entry.
pub fn Snapshot.time(self) -> Time { @last_entry + 1 }

pub table Fault | message: LogLine {
  is_root       | "is the root, which isn't listed"
  listed_twice  | "is listed twice"
  bad_name      | "has an invalid name"
  unreachable   | "isn't beneath the root: a folder above it is missing, or is inside itself"
}

pub data Error { number: Number, fault: Fault }

Error is Shown {
  fn text(self) -> LogLine { "item {@number} {@fault.message}" }
}

// Fails unless the items form one tree.
pub fn decode(bytes: [u8]) -> Snapshot {
  snapshot = json.decode<Snapshot>(bytes)
  reachable = beneath_root(snapshot.items)
  var seen = Set<Number>()
  for listed in snapshot.items {
    number = listed.number
    if number == items.root { fail Error { number, fault: :is_root } }
    if seen.has(number) { fail Error { number, fault: :listed_twice } }
    if not items.is_name(listed.name) { fail Error { number, fault: :bad_name } }
    if not reachable.has(number) { fail Error { number, fault: :unreachable } }
    seen.add(number)
  }

  snapshot
}

fn beneath_root(listing: [Listed]) -> Set<Number> {
  var children = Map<Number, List<Number>>()
  for listed in listing {
    children.get_or_insert(listed.parent, []).push(listed.number)
  }

  var found = Set<Number>(), pending: List<Number> = [items.root]
  while pending.pop() is some(folder) {
    found.add(folder)
    if children.swap_remove(folder) is some(inside) { pending.append(inside) }
  }

  found
}
