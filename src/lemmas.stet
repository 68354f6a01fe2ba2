// Facts about repeated lists, which the proofs in other modules use.

pub proof fn repeats_add<T: Exact>(items: [T], a: Int, b: Int) {
  require a >= 0, b >= 0
  decreases b
  claim identical(items.repeat(a) + items.repeat(b), items.repeat(a + b))

  if b > 0 { repeats_add(items, a, b - 1) }
}

pub proof fn repeats_multiply<T: Exact>(items: [T], a: Int, b: Int) {
  require a >= 0, b >= 0
  decreases b
  claim identical(items.repeat(a).repeat(b), items.repeat(a * b))

  if b > 0 {
    repeats_multiply(items, a, b - 1)
    repeats_add(items, a * (b - 1), a)
  }
}

// Two lists with a repeated part are always equal, if they're equal with one repeat and with two.
pub proof fn repeated_lists_stay_equal<T: Exact>(
  a: [T],
  x: [T],
  b: [T],
  c: [T],
  y: [T],
  d: [T],
  times: Int,
) {
  require times >= 1, a.size <= c.size
  require identical(a + x + b, c + y + d), identical(a + x + x + b, c + y + y + d)
  claim identical(a + x.repeat(times) + b, c + y.repeat(times) + d)

  gap = c[a.size..]

  // One repeat starts `gap` later than the other. It can slide across that, so any number can.
  prove identical(x + gap, gap + y)
  repeats_slide(x, gap, y, times - 1)
}

proof fn repeats_slide<T: Exact>(x: [T], gap: [T], y: [T], times: Int) {
  require times >= 0, identical(x + gap, gap + y)
  decreases times
  claim identical(x.repeat(times) + gap, gap + y.repeat(times))

  if times > 0 { repeats_slide(x, gap, y, times - 1) }
}

pub proof fn reversed_repeats<T: Exact>(items: [T], times: Int) {
  require times >= 0
  decreases times
  claim identical(items.repeat(times).reversed(), items.reversed().repeat(times))

  if times > 0 {
    reversed_repeats(items, times - 1)
    repeats_add(items.reversed(), 1, times - 1)
  }
}

proof fn filter_map_repeats<T: Exact, U: Exact>(items: [T], times: Int, f: fn(T) -> U?) {
  require times >= 0
  decreases times
  claim identical(items.repeat(times).filter_map(f), items.filter_map(f).repeat(times))

  if times > 0 { filter_map_repeats(items, times - 1, f) }
}

pub proof fn filter_map_parts<T: Exact, U: Exact>(
  a: [T],
  b: [T],
  times: Int,
  c: [T],
  f: fn(T) -> U?,
) {
  require times >= 0
  claim identical(
    (a + b.repeat(times) + c).filter_map(f),
    a.filter_map(f) + b.filter_map(f).repeat(times) + c.filter_map(f),
  )

  filter_map_repeats(b, times, f)
}

pub proof fn map_repeats<T: Exact, U: Exact>(items: [T], times: Int, f: fn(T) -> U) {
  require times >= 0
  decreases times
  claim identical(items.repeat(times).map(f), items.map(f).repeat(times))

  if times > 0 { map_repeats(items, times - 1, f) }
}

proof fn flat_map_repeats<T: Exact, U: Exact>(items: [T], times: Int, f: fn(T) -> List<U>) {
  require times >= 0
  decreases times
  claim identical(items.repeat(times).flat_map(f), items.flat_map(f).repeat(times))

  if times > 0 { flat_map_repeats(items, times - 1, f) }
}

pub proof fn flat_map_parts<T: Exact, U: Exact>(
  a: [T],
  b: [T],
  times: Int,
  c: [T],
  f: fn(T) -> List<U>,
) {
  require times >= 0
  claim identical(
    (a + b.repeat(times) + c).flat_map(f),
    a.flat_map(f) + b.flat_map(f).repeat(times) + c.flat_map(f),
  )

  flat_map_repeats(b, times, f)
}

pub proof fn sum_parts<T: Exact>(a: [T], b: [T], times: Int, c: [T], f: fn(T) -> Int) {
  require times >= 0
  claim (a + b.repeat(times) + c).sum(f) == a.sum(f) + c.sum(f) + b.sum(f) * times
}
