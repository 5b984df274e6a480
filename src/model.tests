// A model of the server, which runs forward and so knows the true path at every entry. It reuses
// numbers as soon as it can, and has few names, so that a new item often looks like an old one.
import random
import ./items { Number }
import ./journal { Action, Entry }
import ./samples
import ./snapshot { Listed, Snapshot }

pub type Name = a | b | c

// A number here picks one of the items that exist.
pub type Change =
  | create(parent: u8, name: Name)
  | create_deep(name: Name)
  | change(item: u8)
  | move(item: u8, parent: u8, name: Name)
  | delete(item: u8)

// Unlike a number, an identity is never reused.
pub data Item { identity: Int, number: Number, parent: Number, name: Text }

// An entry, and all the items that existed at its time.
pub data Record { entry: Entry, tree: List<Item> }

// The id that names the entry's item on the command line.
pub fn Record.id(self) -> Text { "{@entry.item}@{@entry.at}" }

pub fn Record.identity(self) -> Int { path_in(@tree, @entry.item)[0].identity }

pub data Server { tree: List<Item> = [], records: List<Record> = [] }

// Returns an item and the folders above it, from the item upward.
pub fn path_in(tree: [Item], number: Number) -> List<Item> {
  var path = List<Item>(), next = number
  while tree.first_where(item => item.number == next) is some(item) {
    path.push(item)
    next = item.parent
  }

  path
}

fn Server.write(edit self, action: Action, item: Item) {
  entry = samples.entry(@records.size + 1, action, item.number, item.parent, item.name)
  @records.push(Record { entry, tree: @tree })
}

fn Server.pick_folder(self, pick: u8) -> Number {
  @tree.get(Int(pick) % (@tree.size + 1))?.number else 0
}

fn Server.pick_index(self, pick: u8) -> Int? {
  if @tree.is_empty() { none } else { Int(pick) % @tree.size }
}

fn Server.create(edit self, parent: Number, name: Name) {
  var number: Number = 1
  while @tree.any(item => item.number == number) { number += 1 }
  item = Item { identity: @records.size, number, parent, name: name.name }
  @tree.push(item)
  @write(:created, item)
}

fn Server.move(edit self, index: Int, parent: Number, name: Name) {
  if path_in(@tree, parent).has(@tree[index]) { return }
  @write(:moved_from, @tree[index])
  @tree[index] = Item { ..@tree[index], parent, name: name.name }
  @write(:moved_to, @tree[index])
}

fn Server.delete(edit self, item: Item) {
  for child in @tree.filter(each => each.parent == item.number) { @delete(child) }
  @write(:deleted, item)
  @tree.retain(each => each != item)
}

pub fn run(changes: [Change]) -> Server {
  var server = Server {}
  for change in changes {
    match change {
      :create(parent, name) => server.create(server.pick_folder(parent), name)
      :create_deep(name) => server.create(server.tree.last()?.number else 0, name)
      :change(item) => server.write(:changed, server.tree[server.pick_index(item) else continue])
      :move(item, parent, name) => {
        server.move(server.pick_index(item) else continue, server.pick_folder(parent), name)
      }
      :delete(item) => server.delete(server.tree[server.pick_index(item) else continue])
    }
  }

  server
}

// The records that are left once the entries that `lost` picks have gone missing.
pub fn Server.kept(self, lost: [u8]) -> List<Record> {
  @records.filter(record => not lost.any(pick => Int(pick) % @records.size + 1 == record.entry.at))
}

pub fn Server.journal(self, lost: [u8]) -> List<Entry> { @kept(lost).map(record => record.entry) }

pub fn Server.snapshot(self) -> Snapshot {
  listing = @tree.map(item => Listed { number: item.number, parent: item.parent, name: item.name })
  Snapshot { last_entry: @records.size, items: listing }
}

// All the items that existed at an entry, or else in the snapshot.
pub fn Server.tree_at(self, time: Int) -> [Item] {
  if @records.get(time - 1) is some(record) { record.tree } else { @tree }
}

// The item that had this number then.
pub fn Server.owner(self, number: Number, time: Int) -> Item? {
  @tree_at(time).first_where(item => item.number == number)
}

pub data Trial { server: Server, lost: List<u8> }

fn draw_change(edit rng: random.Rng) -> Change {
  (item, parent) = (u8(rng.below(256)), u8(rng.below(256)))
  name = Name.all[rng.below(2)]
  match rng.below(9) {
    0 => :create(parent, name)
    1..=3 => :create_deep(name)
    4 => :change(item)
    5 | 6 => :move(item, parent, name)
    else => :delete(item)
  }
}

// Long runs with a few wide gaps, which leave room for a whole tree to be replaced inside one.
pub fn trials(seed: u64) -> List<Trial> {
  var rng = random.new(seed), drawn = List<Trial>()
  for _ in 0..10 {
    server = run(List.filled_by(rng.between(5, 25), _ => draw_change(edit rng)))
    var lost = List<u8>()
    for _ in 0..rng.below(4) {
      first = rng.below(server.records.size + 1)
      for pick in first..first + rng.between(1, 6) { lost.push(u8(pick)) }
    }

    drawn.push(Trial { server, lost })
  }

  drawn
}

// A run with a gap every few entries. Most of them hide nothing, so that trails go on across many.
pub fn ragged_trial(edit rng: random.Rng) -> Trial {
  server = run(List.filled_by(rng.between(20, 60), index => {
    if index % 2 == 0 { draw_change(edit rng) } else { :change(u8(rng.below(256))) }
  }))

  lost = server.records.filter(record => {
    rng.below(if record.entry.action == :changed { 2 } else { 20 }) == 0
  })

  Trial { server, lost: lost.map(record => u8(record.entry.at - 1)) }
}

// The times of the entries that are left, and the snapshot's.
pub fn Server.times(self, lost: [u8]) -> List<Int> {
  @kept(lost).map(record => Int(record.entry.at)) + [@records.size + 1]
}

fn falsify(edit rng: random.Rng, edit wrong: Entry) {
  match rng.below(5) {
    0 => wrong.item = u64(rng.between(1, 5))
    1 => wrong.action = Action.all[rng.below(5)]
    2 => wrong.place.name = "c"
    else => wrong.place.parent = u64(rng.below(6))
  }
}

// The journal with one or two of its entries altered, which usually makes it contradict itself.
pub fn Trial.falsified_journal(self, edit rng: random.Rng) -> List<Entry> {
  var entries = @server.journal(@lost)
  if entries.is_empty() { return entries }
  for _ in 0..rng.between(1, 2) {
    index = rng.below(entries.size)
    falsify(edit rng, edit entries[index])
  }

  entries
}

pub fn Trial.true_or_falsified_journal(self, edit rng: random.Rng) -> List<Entry> {
  if rng.below(2) == 0 { @server.journal(@lost) } else { @falsified_journal(edit rng) }
}
