// Scores files whose rows are in order, without keeping their predictions. A job reads the same
// slots from every file, and scores each batch as soon as all the files have passed it. The order
// is checked at every row.
import cores
import ./batches { Slot }
import ./rows { Row }
import ./forecasts { Columns, Forecasts }
import ./left_out { LateFile }
import ./results { Results }
import ./sales { Sales }
import ./scanner { Progress, Scanner }
import ./settings { Rules, Sizes }
import ./source { Chunks, Source }
import ./cells as split { Cells, Declined }
import ./tally { Tally }
import ./watch { Watch }

// Products are in order of name.
type Order = issue_then_product | issue | product
type OutOfOrder {}

// In files that are in this order, the rows' keys never fall.
fn Order.key(self, slot: Slot) -> Int {
  match self {
    :issue_then_product => slot.issue * (1 << 32) + slot.band
    :issue => slot.issue
    :product => slot.band
  }
}

const past_all_keys = Int.max_value()

type File { source: Source, columns: Columns }
type Plan { order: Order, files: [File], sales: read Sales, rules: read Rules, sizes: Sizes }

// Returns the start and the key of the first row from `at` on.
fn Plan.probe(self, file: File, at: Size, edit cells: Cells) -> (Size, Int) {
  start = file.source.row_from(at, edit cells) else return (file.source.end, past_all_keys)
  forecast = file.columns.forecast(Row(0, cells, file.columns.width)) catch _ { fail Declined {} }
  product = @sales.find_product(forecast.product).map(known => Int(known))
    else @sales.products.partition_point(each => each.name < forecast.product)
  slot = Slot { issue: @sales.calendar.period_of(forecast.issued), band: product / @sizes.band }
  (start, @order.key(slot))
}

// Returns where the rows with this key or a later one start, if the file is in order. The jobs on
// both sides get the same answer in any case.
fn Plan.search(self, file: File, key: Int?) -> Size {
  wanted = key else return file.source.start
  var low = file.source.start, high = file.source.end, found = high, cells = Cells()
  while low < high and wanted != past_all_keys {
    middle = low + (high - low) / 2
    (start, its_key) = @probe(file, middle, edit cells)
    if its_key < wanted { low = start + 1 } else { (high, found) = (middle, start) }
  }

  found
}

// A job has the keys `first..end`. The first job has no least key.
type Job { number: Size, first: Int?, end: Int }

const max_samples = 256

// The jobs get shorter toward the end, so that the cores finish together.
fn Plan.jobs(self) -> List<Job> {
  total = @files.sum(file => file.source.end - file.source.start)
  step = max(@sizes.job_bytes, total / max_samples)
  var keys = List<Int>(), cells = Cells(), at = step / 2
  for file in @files {
    size = file.source.end - file.source.start
    var previous = Int.min_value()
    while at < size {
      (_, key) = @probe(file, file.source.start + at, edit cells)
      if key < previous { fail OutOfOrder {} }
      keys.push(key)
      (previous, at) = (key, at + step)
    }

    at -= size
  }

  // This order is of no use if it leaves most of a long run to one core, which would keep all of
  // it.
  keys.sort()
  if keys.size >= 16 and keys.chunks_by(key => key).any(same => same.size > keys.size / 2) {
    fail OutOfOrder {}
  }

  var ends = List<Int>(), taken = 0
  loop {
    taken += (keys.size - taken).ceil_div(2 * cores.count())
    if taken == keys.size { break }
    ends.push(keys[taken])
  }

  ends.push(past_all_keys)
  ends.dedup()
  List.filled_by(ends.size, i => Job {
    number: i,
    first: if i > 0 { ends[i - 1] } else { none },
    end: ends[i],
  })
}

// A job's place in one file. `key` is that of the next row, or less.
type Cursor { file: Size, chunks: Chunks, scanner: Scanner, key: Int = Int.min_value() }

// Reads the rows that have this key, and finds out the next one.
fn Cursor.read(edit self, key: Int, edit forecasts: Forecasts, plan: Plan) {
  var next = key
  while next == key {
    if not @chunks.fill(plan.files[@file].source) {
      next = past_all_keys
      break
    }

    @chunks.at = @scanner.scan(
      @chunks.bytes(),
      @chunks.at,
      @chunks.stop,
      edit forecasts,
      plan.sales,
      slot => {
        next = plan.order.key(slot)
        next == key
      },
    )
  }

  if next < key { fail OutOfOrder {} }
  @key = next
}

// What one core keeps from job to job. `progress` is by file and job.
type Worker { forecasts: Forecasts, tally: Tally, progress: Map<(Size, Size), Progress> = Map() }

fn Worker.run(edit self, job: Job, plan: Plan) {
  var cursors = List<Cursor>()
  for number, file in plan.files {
    (start, end) = (plan.search(file, job.first), plan.search(file, job.end))
    if start > end { fail OutOfOrder {} }
    if start == end { continue }
    chunks = Chunks(start, end, plan.sizes.chunk_bytes)
    cursors.push(Cursor { file: number, chunks, scanner: Scanner(file.columns, plan.sales) })
  }

  for edit cursor in cursors { cursor.read(Int.min_value(), edit @forecasts, plan) }
  while cursors.map(cursor => cursor.key).min() is some(key) and key != past_all_keys {
    if key < (job.first else key) or key >= job.end { fail OutOfOrder {} }
    for edit cursor in cursors {
      if cursor.key == key { cursor.read(key, edit @forecasts, plan) }
    }

    for slot, _ in @forecasts.filed { @tally.add(@forecasts, slot, plan.sales) }
    @forecasts.clear_batches()
  }

  for cursor in cursors {
    @progress[(cursor.file, job.number)] = cursor.scanner.progress
  }
}

// Hands each job to one core.
locked port Turns = Counter { next }
type Counter { count: Size = 0 }

fn Counter.next(edit self) -> Size {
  @count += 1
  @count - 1
}

type Done { results: Results = Results {}, progress: Map<(Size, Size), Progress> = Map() }

fn Plan.work(self, jobs: [Job]) -> Done {
  var worker = Worker { forecasts: Forecasts(@sizes.band), tally: Tally(@rules, @sales) }
  while jobs.get(Turns.next()) is some(job) { worker.run(job, self) }

  Worker { forecasts, tally, progress } = take worker
  var results = tally.into_results(@sales)
  results.add_unfiled(forecasts)
  Done { results, progress }
}

fn Plan.run(self) -> Results {
  jobs = @jobs()
  workers = List.filled_by(min(jobs.size, max(cores.count(), 2)), i => i)
  Done { results, progress } = with Turns = Counter {} {
    cores.fold(
      workers,
      :any_order,
      Done {},
      _ => @work(jobs),
      (edit all, take one) => {
        all.results.merge(take one.results)
        for place, lines in one.progress { all.progress[place] = lines }
      },
    )
  }

  var all = results
  for number, file in @files {
    var whole = Progress {}
    for job in jobs {
      whole.add(progress.get((number, job.number)) else Progress {})
    }

    // The jobs can only leave a gap if the file changed while it was read.
    if whole.bytes < file.source.end - file.source.start { fail Declined {} }
    all.accounts.rows += whole.rows
    if whole.first_late is some(line) {
      all.accounts.late_files.push(LateFile {
        name: file.source.name,
        count: whole.late,
        first_line: file.source.first_line + line,
      })
    }
  }

  all
}

// Declines unless the files are all regular files, in one order, with only ordinary rows.
pub fn score(
  paths: [Path],
  sales: Sales,
  rules: Rules,
  sizes: Sizes,
  edit watch: Watch,
) -> Results {
  files = paths.map(path => {
    source = Source.open(path, sizes.reach, edit watch)
    File { columns: Columns.of(source.header) catch _ { fail Declined {} }, source }
  })

  for order in Order.all {
    return Plan { order, files, sales, rules, sizes }.run() catch OutOfOrder(_) { continue }
  }

  fail Declined {}
}
