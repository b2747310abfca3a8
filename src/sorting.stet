// Sorts a batch's runs by product, by counting how many each product has.
part of batches

pub spec fn is_by_product(sorted: [Placed]) -> Bool {
  every j in 0..sorted.size {
    every i in 0..j { sorted[i].run.product <= sorted[j].run.product }
  }
}

spec fn count_for(runs: [Run], product: Int) -> Int { runs.count(run => run.product == product) }
spec fn count_before(runs: [Run], product: Int) -> Int { runs.count(run => run.product < product) }

proof fn counts_rise(runs: [Run], product: Int, later: Int) {
  about count_before(runs, product), count_before(runs, later)
  claim if product < later {
    count_before(runs, product) + count_for(runs, product) <= count_before(runs, later)
  }

  claim if product + 1 == later {
    count_before(runs, product) + count_for(runs, product) == count_before(runs, later)
  }
}

// Where a stable sort by product puts this run.
spec fn position_of(runs: [Run], i: Int) -> Int {
  opaque
  if 0 <= i < runs.size {
    count_before(runs, runs[i].product) + count_for(runs[..i], runs[i].product)
  } else {
    -1
  }
}

proof fn counts_itself(runs: [Run], i: Int, end: Int) {
  require 0 <= i < end <= runs.size
  claim count_for(runs[..i], runs[i].product) < count_for(runs[..end], runs[i].product)
}

proof fn positions_rise(runs: [Run], i: Int, j: Int) {
  require 0 <= i < runs.size, 0 <= j < runs.size

  about position_of(runs, i), position_of(runs, j)
  claim 0 <= position_of(runs, i) < runs.size
  claim if runs[i].product < runs[j].product or (runs[i].product == runs[j].product and i < j) {
    position_of(runs, i) < position_of(runs, j)
  }

  unfold position_of(runs, j)
  counts_itself(runs, i, runs.size)
}

// No two runs have one position, so they fill them all.
proof fn is_sorted_by_position(batch: Batch, sorted: [Placed]) {
  require sorted.size == batch.runs.size
  require every i in 0..sorted.size { is_in_position(batch, sorted, i) }
  claim is_permutation(sorted.map(placed => placed.run), batch.runs)
  claim is_by_product(sorted)
  claim every placed in sorted { batch.locates(placed) }

  all = range_list(0, sorted.size)
  positions = all.map(i => position_of(batch.runs, i))
  fills_range(positions)
  prove every k in 0..sorted.size { positions.has(k) }
  if sorted.first() is some(first) {
    permutation_map(all, positions, k => (sorted.get(k) else first).run)
    prove all.map(k => (sorted.get(k) else first).run) == sorted.map(placed => placed.run)
    prove positions.map(k => (sorted.get(k) else first).run) == batch.runs
  }
}

proof fn fills_range(numbers: [Int]) {
  require every number in numbers { 0 <= number < numbers.size }
  require numbers.all_distinct(number => number)

  spec all = range_list(0, numbers.size)
  claim every k in 0..numbers.size { numbers.has(k) }
  claim is_permutation(all, numbers)

  prove every k in 0..numbers.size { numbers.has(k) } by {
    pigeonhole_in_range(numbers + [k], number => number, 0, numbers.size)
  }

  prove every k in 0..numbers.size { numbers.count_of(k) == 1 }
  prove every k in 0..numbers.size { all.count_of(k) == 1 }
}

spec fn is_in_position(batch: Batch, sorted: [Placed], i: Int) -> Bool {
  at = position_of(batch.runs, i)
  0 <= i < batch.runs.size
    and 0 <= at < sorted.size
    and sorted[at].run == batch.runs[i]
    and batch.locates(sorted[at])
}

// Returns where the runs of each product in the band start, once they're sorted.
inline fn starts_of(runs: [Run], band: Band) -> List<u32> {
  require band.first <= band.end
  claim every k in 0..result.size { result[k] == count_before(runs, band.first + k) }

  low = band.first
  var starts = List<u32>.filled(band.end - low + 1, 0)
  for done, run in runs {
    invariant starts[0] == 0 and count_before(runs[..done], low) == 0

    starts[run.product - low + 1] += 1
  }

  for i in 1..starts.size {
    // The counts so far have become starts, and the others are as they were.
    invariant every k in 0..i { starts[k] == count_before(runs, low + k) }
    invariant every k in i..starts.size { starts[k] == count_for(runs, low + k - 1) }

    starts[i] += starts[i - 1]
  }

  starts
}

// Fills the start of `sorted` with the runs, in order of product.
pub fn Batch.sort_into(self, band: Band, edit sorted: List<Placed>) {
  proved require @is_complete()
  claim sorted.size >= @runs.size
  claim is_permutation(sorted[..@runs.size].map(placed => placed.run), @runs)
  claim is_by_product(sorted[..@runs.size])
  claim every placed in sorted[..@runs.size] { @locates(placed) }

  var starts = starts_of(@runs, band)
  if @runs.first() is some(run) {
    sorted.grow_to(@runs.size, Placed { run, units_at: 0, overrides_at: 0 })
  }

  var units_at: u32 = 0, overrides_at: u32 = 0
  for done, run in @runs {
    invariant every k in 0..starts.size {
      starts[k] == count_before(@runs, band.first + k) + count_for(@runs[..done], band.first + k)
    }

    edit start = starts[run.product - band.first]
    prove start == position_of(@runs, done)
    placed = Placed { run, units_at, overrides_at }
    proof is_located(self, done, placed)
    sorted[start] = placed
    start += 1
    units_at += u32(run.lanes.count_ones())
    overrides_at += u32(run.overridden.count_ones())
  }

  proof is_sorted_by_position(self, sorted[..@runs.size])
}
