// Shortens a list of stitches to runs, such as "k3", and groups, such as "[yo, k2tog] 4 times".
import ./stitches { Stitch, Times }

pub data Run { stitch: Stitch, count: Times }

// A group that's worked only once is written without brackets.
pub data Group { runs: List<Run>, times: Times }

pub spec fn expand_runs(runs: [Run]) -> [Stitch] {
  runs.flat_map(run => [run.stitch].repeat(run.count))
}

pub spec fn expand(groups: [Group]) -> [Stitch] {
  groups.flat_map(group => expand_runs(group.runs).repeat(group.times))
}

// The plan only says where to cut, and the copies are counted here. So a poor plan can make the
// result longer, but not wrong.
pub fn shorten(row: [Stitch]) -> List<Group> {
  claim expand(result) == row

  plan = plan_cuts(row)
  var groups = List<Group>(), at = 0
  while at < row.size {
    // Whatever the plan says, the groups so far are the row so far.
    invariant 0 <= at <= row.size and expand(groups) == row[..at]

    cut = plan[at]
    body = row[at..at + cut.length]
    times = if cut.is_repeated { copies_at_start(body, row[at..]) } else { 1 }
    groups.push(Group { runs: runs_of(body), times })
    at += body.size * times
  }

  groups
}

pub fn copies_at_start(body: [Stitch], row: [Stitch]) -> Size {
  require body.size > 0
  claim body.size * result <= row.size and row[..body.size * result] == body.repeat(result)

  var copies = 0, at = 0
  while row[at..].starts_with(body) {
    invariant copies >= 0 and at == body.size * copies and at <= row.size

    copies += 1
    at += body.size
  }

  copies
}

fn runs_of(row: [Stitch]) -> List<Run> {
  claim expand_runs(result) == row

  var runs = List<Run>(), at = 0
  while at < row.size {
    count = copies_at_start(row[at..at + 1], row[at..])
    runs.push(Run { stitch: row[at], count })
    at += count
  }

  runs
}

// What to write next: a run of this length, or a group that repeats this many stitches.
data Cut { length: Times, is_repeated: Bool }

// What each costs the reader. Brackets pay for themselves once they save two runs.
const run_cost = 2
const bracket_cost = 3

// Longer groups aren't looked for, which keeps the time in proportion to the row's length.
const longest_group = 256

// For each position, finds the cut that starts the cheapest way to write the rest of the row.
fn plan_cuts(row: [Stitch]) -> List<Cut> {
  kinds = kinds_of(row)
  var plan = List.filled(row.size, Cut { length: 1, is_repeated: false })
  var cost_from = List.filled(row.size + 1, 0)

  // The run that each stitch is in, counted from the end of the row.
  var run_number = List.filled(row.size + 1, 0)

  // For each period, how many stitches from `at` on are the same as the one that much further on.
  var matching = List.filled(longest_group + 1, 0)

  // The best place to end a run that starts at `at`. Its last stitches may belong in a group.
  var run_end = row.size
  for at in reverse 0..row.size {
    ends_run = at + 1 == row.size or kinds[at] != kinds[at + 1]
    run_number[at] = run_number[at + 1] + if ends_run { 1 } else { 0 }
    if ends_run or cost_from[at + 1] < cost_from[run_end] { run_end = at + 1 }
    plan[at] = Cut { length: run_end - at, is_repeated: false }
    cost_from[at] = run_cost + cost_from[run_end]

    for period in 2..min(longest_group + 1, row.size - at) {
      matching[period] = if kinds[at] == kinds[at + period] { matching[period] + 1 } else { 0 }
      if matching[period] < period { continue }

      times = 1 + matching[period] / period
      runs = run_number[at] - run_number[at + period - 1] + 1
      cost = bracket_cost + runs * run_cost + cost_from[at + period * times]
      if is_better(cost, cost_from[at], plan[at]) {
        plan[at] = Cut { length: period, is_repeated: true }
        cost_from[at] = cost
      }
    }
  }

  plan
}

// On a tie, a group starts as early as it can, and is as short as it can be.
fn is_better(cost: Int, best_cost: Int, best: Cut) -> Bool {
  cost < best_cost or cost == best_cost and not best.is_repeated
}

// Numbers the different stitches, since numbers are quicker to compare than names.
fn kinds_of(row: [Stitch]) -> List<Int> {
  var numbers = Map<Stitch, Int>()
  row.map(stitch => numbers.get_or_insert(stitch, numbers.size))
}
