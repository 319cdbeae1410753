// A place beside an edge between words, pages, shelves or tables, on any level.
data NearEdge { level: Level, multiple: Multiple, offset: Offset }
type Level = Int where 0 <= it <= 10
type Multiple = Int where 1 <= it <= 3
type Offset = Int where -1 <= it <= 1

fn NearEdge.place(self) -> Place { (@multiple << (6 * @level)) + @offset }

test "it behaves like a Map of places" (writes: List<(NearEdge, Cell)>, probes: List<NearEdge>) {
  var digits = Digits.new(), model = Map<Int, Cell>()
  for (edge, cell) in writes {
    digits.set(edge.place(), cell)
    model[edge.place()] = cell
  }

  for place, cell in model {
    expect digits.get(place) == cell and digits.digit(place) == cell.digit
  }

  for edge in probes {
    expect digits.get(edge.place()) == (model.get(edge.place()) else Cell {})
  }
}

test "the last used word is found, after digits have come and gone" (
  writes: List<(NearEdge, Bool)>,
  limit: NearEdge,
) {
  var digits = Digits.new(), used = Set<Int>()
  for (edge, stays) in writes {
    digits.set(edge.place(), Cell { digit: 1 })
    used.add(edge.place())
    if not stays {
      // A link alone doesn't make a page used.
      digits.set(edge.place(), Cell { link: 1 })
      _ = used.swap_remove(edge.place())
    }
  }

  ends = used.map(place => place / 64 + 1)
  count = limit.place() / 64
  expect digits.used_words(count) == (ends.filter(end => end <= count).max() else 0)
  expect digits.width() == (used.map(place => place + 1).max() else 0)
}

test "a word's value can be wider than 64 bits" {
  var digits = Digits.new()
  for place in 64..128 { digits.set(place, Cell { digit: -2 }) }
  expect digits.word_value(1) == 2 - (i128(1) << 65)
  expect digits.word_value(0) == 0 and digits.word_value(2) == 0
}

fn Node.count(self) -> Int {
  match self {
    :absent => 0
    :shelf(shelf) => 1 + shelf.pages.count(page => page.is_used())
    :table(table) => 1 + table.children.sum(child => child.count())
  }
}

fn Digits.nodes(self) -> Int { Int(@first.is_used()) + @open.count() + @root.count() }

test "the highest place takes one node on each level, and none for the gap" {
  var digits = Digits.new()
  digits.set(0, Cell { digit: 1 })
  digits.set(Int.max_value(), Cell { digit: -2 })
  expect digits.get(0).digit == 1 and digits.get(Int.max_value()).digit == -2

  // The first page, and the open region with its shelf and its page, are outside the tree.
  expect digits.nodes() == 4
  digits.set(page_size, Cell { digit: 1 })
  expect digits.root.count() == max_height + 2 and digits.nodes() == max_height + 6
}

test "a write adds at most two nodes on each level" (places: List<NearEdge>) {
  var digits = Digits.new()
  for edge in places {
    before = digits.nodes()
    digits.set(edge.place(), Cell { digit: 1 })
    expect digits.nodes() - before <= 2 * (max_height + 1)
  }
}
