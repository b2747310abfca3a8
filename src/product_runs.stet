// Takes one product's runs off a batch that's sorted by product, and puts them in the order of
// scoring.
import ./batches { Batch, Placed, Run, is_by_product, size_of }
import ./contests { has_run }

// These are the batch's runs for the first one's product and all later products, in order.
pub spec fn is_rest_of(rest: [Placed], batch: Batch) -> Bool {
  is_by_product(rest)
    and (every placed in rest { batch.locates(placed) })
    and every run in batch.runs {
      if rest.size > 0 and run.product >= rest[0].run.product { has_run(rest, run) }
    }
}

// The first product has this many runs.
pub spec fn first_product_has(rest: [Placed], count: Int) -> Bool {
  0 < count <= rest.size
    and every i in 0..rest.size { (rest[i].run.product == rest[0].run.product) == (i < count) }
}

// These are all of the product's runs.
pub spec fn is_product_in(runs: [Placed], product: u32, batch: Batch) -> Bool {
  (every placed in runs { placed.run.product == product and batch.locates(placed) })
    and every run in batch.runs {
      if run.product == product { has_run(runs, run) }
    }
}

pub proof fn splits_off_product(rest: [Placed], count: Int, batch: Batch) {
  require is_rest_of(rest, batch), first_product_has(rest, count)
  claim is_rest_of(rest[count..], batch)
  claim size_of(rest) == size_of(rest[..count]) + size_of(rest[count..])
  claim is_product_in(rest[..count], rest[0].run.product, batch)
}

pub inline fn count_first_product(rest: [Placed]) -> Size {
  claim first_product_has(rest, result) or not is_by_product(rest)

  product = rest[0].run.product
  rest.find_where(placed => placed.run.product != product) else rest.size
}

// A product's runs are scored by block and then by method, starting with the latest.
pub inline fn rank(run: Run) -> (i32, u32, Int) { (run.block, run.method, -Int(run.issued)) }

pub spec fn is_by_rank(runs: [Placed]) -> Bool {
  every j in 0..runs.size {
    every i in 0..j { rank(runs[i].run) <= rank(runs[j].run) }
  }
}

pub fn sort_by_rank(edit runs: [Placed]) {
  claim is_by_rank(runs) and size_of(runs) == size_of(old runs)
  claim every placed in runs { (old runs).has(placed) }
  claim every placed in old runs { has_run(runs, placed.run) }

  runs.sort_by(placed => rank(placed.run))
}
