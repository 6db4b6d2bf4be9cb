// Facts about sums over pairs.

// If each term is a product, with a factor for each of the two parts that were joined, so is the
// sum.
pub proof fn of_products<A: Exact>(
  starts: [A],
  ends: [A],
  join: fn(A, A) -> A,
  term: fn(A) -> Int,
  start_factor: fn(A) -> Int,
  end_factor: fn(A) -> Int,
) {
  require every start in starts {
    every end in ends {
      term(join(start, end)) == start_factor(start) * end_factor(end)
    }
  }

  decreases starts.size
  claim starts.flat_map(start => ends.map(end => join(start, end))).sum(term)
    == starts.sum(start_factor) * ends.sum(end_factor)

  if starts.size > 0 {
    of_products(starts[1..], ends, join, term, start_factor, end_factor)
    sum_scaled(ends, start_factor(starts[0]), end_factor, end => term(join(starts[0], end)))
  }
}

// The same, for a sum over one of her joined parts and one of his.
pub proof fn of_pair_products<A: Exact>(
  hers: [A],
  her_starts: [A],
  her_ends: [A],
  his: [A],
  his_starts: [A],
  his_ends: [A],
  join: fn(A, A) -> A,
  term: fn(A, A) -> Int,
  start_factor: fn(A, A) -> Int,
  end_factor: fn(A, A) -> Int,
) {
  require hers == her_starts.flat_map(start => her_ends.map(end => join(start, end)))
  require his == his_starts.flat_map(start => his_ends.map(end => join(start, end)))
  require every a in her_starts {
    every b in her_ends {
      every c in his_starts {
        every d in his_ends {
          term(join(a, b), join(c, d)) == start_factor(a, c) * end_factor(b, d)
        }
      }
    }
  }

  claim hers.sum(x => his.sum(y => term(x, y)))
    == her_starts.sum(a => his_starts.sum(c => start_factor(a, c)))
      * her_ends.sum(b => his_ends.sum(d => end_factor(b, d)))

  prove every a in her_starts {
    every b in her_ends {
      his.sum(y => term(join(a, b), y))
        == his_starts.sum(c => start_factor(a, c)) * his_ends.sum(d => end_factor(b, d))
    }
  } by {
    of_products(
      his_starts,
      his_ends,
      join,
      y => term(join(a, b), y),
      c => start_factor(a, c),
      d => end_factor(b, d),
    )
  }

  of_products(
    her_starts,
    her_ends,
    join,
    x => his.sum(y => term(x, y)),
    a => his_starts.sum(c => start_factor(a, c)),
    b => his_ends.sum(d => end_factor(b, d)),
  )
}

pub proof fn when_sum_is_positive<A: Exact>(hers: [A], his: [A], term: fn(A, A) -> Int) {
  require every x in hers {
    every y in his { term(x, y) >= 0 }
  }

  claim hers.sum(x => his.sum(y => term(x, y))) >= 0
  claim (hers.sum(x => his.sum(y => term(x, y))) > 0) == any x in hers {
    any y in his { term(x, y) > 0 }
  }
}

pub proof fn of_kept<A: Exact, B: Exact>(
  items: [A],
  is_kept: fn(A) -> Bool,
  change: fn(A) -> B,
  term: fn(B) -> Int,
) {
  decreases items.size
  claim items.filter(is_kept).map(change).sum(term)
    == items.sum(item => if is_kept(item) { term(change(item)) } else { 0 })

  if items.size > 0 { of_kept(items[1..], is_kept, change, term) }
}
