// How the user names an item.
import ./history { Match }
import ./items { Number, Time }
import ./timeline { Timeline }

// A path that the item had at any time, or the number that it had at one entry.
pub type Target = path(List<Str>) | id(item: Number, at: Time)

// Reads "/Projects/Apollo" or "3@7".
pub fn parse(text: Str) -> Target? {
  if text.starts_with("/") { return :path(text.split('/').filter(name => name != "")) }
  (item, at) = text.cut('@')
  :id(try item.to_u64(), try Time.of(try (try at).to_u64()))
}

pub fn Target.matches(self, known: Timeline) -> List<Match> {
  claim every found in result {
    history.is_one_item(known, found.history) and found.history.span.has(found.at)
  }

  claim if self is :id(item, at) { result.first()?.history == history.at(known, item, at) }

  match self {
    :path(names) => history.with_path(known, names)
    :id(item, at) => [Match { history: history.at(known, item, at) else return [], at }]
  }
}

expect parse("/a/b c/") == :path(["a", "b c"])
expect parse("/") == :path([])
expect parse("3@7") == :id(3, 7)

test "anything else is refused" {
  expect parse(each("", "a/b", "3", "3@", "@7", "3@-1")) is none
}
