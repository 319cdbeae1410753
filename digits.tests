// A place beside an edge between pages or tables, on any level.
data NearEdge { level: Level, multiple: Multiple, offset: Offset }
type Level = Int where 0 <= it <= 10
type Multiple = Int where 1 <= it <= 3
type Offset = Int where -1 <= it <= 1

fn NearEdge.place(self) -> Place { (@multiple << (6 * @level)) + @offset }

test "it behaves like a Map of places" (writes: List<(NearEdge, Cell)>, probes: List<NearEdge>) {
  var digits = Digits.new(), model = Map<Int, Cell>()
  for (edge, cell) in writes {
    digits.set(edge.place(), cell)
    model[edge.place()] = cell
  }

  for place, cell in model { expect digits.get(place) == cell }
  for edge in probes {
    expect digits.get(edge.place()) == (model.get(edge.place()) else Cell {})
  }
}

fn Node.count(self) -> Int {
  match self {
    :absent => 0
    :page(_) => 1
    :table(table) => 1 + table.children.sum(child => child.count())
  }
}

test "the highest place takes one node on each level, and none for the gap" {
  var digits = Digits.new()
  digits.set(0, Cell { digit: 1 })
  digits.set(Int.max_value(), Cell { digit: -2 })
  expect digits.get(0).digit == 1 and digits.get(Int.max_value()).digit == -2

  // The two paths share the root.
  expect digits.root.count() == 2 * max_height + 1
}
