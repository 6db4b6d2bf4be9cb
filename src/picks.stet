// The ways to pick one item from each of several lists.

pub fn all<T: Copy + Equal>(options: [List<T>]) -> List<List<T>> {
  claim result == of(options)

  first = options.first() else return [[]]
  rests = all(options[1..])
  first.flat_map(item => rests.map(rest => [item] + rest))
}

// The same, for claims.
pub spec fn of<T: Exact>(options: [[T]]) -> [[T]] {
  first = options.first() else return [[]]
  first.flat_map(item => of(options[1..]).map(rest => [item] + rest))
}

expect all<Int>([[1, 2], [3], [4, 4]]) == [[1, 3, 4], [1, 3, 4], [2, 3, 4], [2, 3, 4]]
