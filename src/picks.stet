// The ways to pick one item from each of several lists.

pub fn all<T: Copy + Equal>(options: [List<T>]) -> List<List<T>> {
  claim result == of(options)

  first = options.first() else return [[]]
  rests = all(options[1..])
  first.flat_map(item => rests.map(rest => [item] + rest))
}

// The same, for claims.
pub spec fn of<T: Exact>(options: [[T]]) -> [[T]] {
  first = options.first() else return [[]]
  first.flat_map(item => of(options[1..]).map(rest => [item] + rest))
}

pub spec fn is_pick<T: Exact>(pick: [T], options: [[T]]) -> Bool {
  pick.size == options.size and every at, item in pick { options[at].has(item) }
}

pub proof fn are_picks<T: Exact>(options: [[T]]) {
  claim every pick in of(options) { is_pick(pick, options) }
}

pub proof fn is_listed<T: Exact>(pick: [T], options: [[T]]) {
  require is_pick(pick, options)
  decreases options.size
  claim of(options).has(pick)

  if options.size > 0 {
    is_listed(pick[1..], options[1..])
    prove pick == [pick[0]] + pick[1..]
  }
}

pub proof fn has_one<T: Exact>(options: [[T]]) {
  require every items in options { items.size > 0 }
  claim of(options).size > 0
}

// Each of `starts`, followed by each of `ends`.
pub spec fn joined<T: Exact>(starts: [[T]], ends: [[T]]) -> [[T]] {
  starts.flat_map(start => ends.map(end => start + end))
}

pub proof fn split<T: Exact>(left: [[T]], right: [[T]]) {
  decreases left.size
  claim of(left + right) == joined(of(left), of(right))

  if left.first() is some(first) {
    split(left[1..], right)
    first_goes_in_front(first, of(left[1..]), of(right))
  }
}

proof fn first_goes_in_front<T: Exact>(items: [T], starts: [[T]], ends: [[T]]) {
  decreases items.size
  claim joined(items.flat_map(item => starts.map(rest => [item] + rest)), ends)
    == items.flat_map(item => joined(starts, ends).map(rest => [item] + rest))

  if items.size > 0 {
    first_goes_in_front(items[1..], starts, ends)
    item_goes_in_front(items[0], starts, ends)
  }
}

proof fn item_goes_in_front<T: Exact>(item: T, starts: [[T]], ends: [[T]]) {
  decreases starts.size
  claim joined(starts.map(rest => [item] + rest), ends)
    == joined(starts, ends).map(rest => [item] + rest)
}

expect all<Int>([[1, 2], [3], [4, 4]]) == [[1, 3, 4], [1, 3, 4], [2, 3, 4], [2, 3, 4]]
