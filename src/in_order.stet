// Scores files whose rows are in order, without keeping their predictions. A job reads the same
// slots from every file, and scores each batch as soon as all the files have passed it. The order
// is checked at every row.
import cores
import ./batches { Slot }
import ./cells { Row }
import ./forecasts { Columns, Forecasts }
import ./left_out { LateFile }
import ./results { Results }
import ./sales { Sales }
import ./scanner { Progress, Scanner }
import ./settings { Rules, Sizes }
import ./source { Chunks, Source }
import ./split { Cells, Declined, margin }
import ./tally { Tally }

// Products are in order of name.
type Order = issue_then_product | issue | product
type OutOfOrder {}

// In files that are in this order, the rows' keys never fall.
fn Order.key(self, slot: Slot) -> Int {
  match self {
    :issue_then_product => slot.issue * (1 << 32) + slot.band
    :issue => slot.issue
    :product => slot.band
  }
}

const past_all_keys = Int.max_value()

type File { source: Source, columns: Columns }
type Plan { order: Order, files: [File], sales: read Sales, rules: read Rules, sizes: Sizes }

// Returns the start and the key of the first row from `at` on.
fn Plan.probe(self, file: File, at: Size, edit cells: Cells) -> (Size, Int) {
  start = file.source.row_from(at, edit cells) else return (file.source.end, past_all_keys)
  entry = file.columns.entry(Row(0, cells, file.columns.width)) catch _ { fail Declined {} }
  product = @sales.find_product(entry.product).map(known => Int(known))
    else @sales.products.partition_point(each => each.name < entry.product)
  slot = Slot { issue: @sales.calendar.period_of(entry.issued), band: product / @sizes.band }
  (start, @order.key(slot))
}

// Returns where the rows with this key or a later one start, if the file is in order. The jobs on
// both sides get the same answer in any case.
fn Plan.search(self, file: File, key: Int?) -> Size {
  wanted = key else return file.source.start
  var low = file.source.start, high = file.source.end, found = high, cells = Cells()
  while low < high and wanted != past_all_keys {
    middle = low + (high - low) / 2
    (start, its_key) = @probe(file, middle, edit cells)
    if its_key < wanted { low = start + 1 } else { (high, found) = (middle, start) }
  }

  found
}

// A job has the keys `first..end`. The first job has no least key.
type Job { number: Size, first: Int?, end: Int }

const max_samples = 256

// The jobs get shorter toward the end, so that the cores finish together.
fn Plan.jobs(self) -> List<Job> {
  total = @files.sum(file => file.source.end - file.source.start)
  step = max(@sizes.job_bytes, total / max_samples)
  var keys = List<Int>(), cells = Cells(), at = step / 2
  for file in @files {
    size = file.source.end - file.source.start
    var previous = Int.min_value()
    while at < size {
      (_, key) = @probe(file, file.source.start + at, edit cells)
      if key < previous { fail OutOfOrder {} }
      keys.push(key)
      (previous, at) = (key, at + step)
    }

    at -= size
  }

  // This order is of no use if it leaves most of a long run to one core, which would keep all of
  // it.
  keys.sort()
  if keys.size >= 16 and keys.chunks_by(key => key).any(same => same.size > keys.size / 2) {
    fail OutOfOrder {}
  }

  var ends = List<Int>(), taken = 0
  loop {
    taken += (keys.size - taken).ceil_div(2 * cores.count())
    if taken == keys.size { break }
    ends.push(keys[taken])
  }

  ends.push(past_all_keys)
  ends.dedup()
  List.filled_by(ends.size, i => Job {
    number: i,
    first: if i > 0 { ends[i - 1] } else { none },
    end: ends[i],
  })
}

// A job's place in one file. `key` is that of the next row, or less.
type Cursor {
  file: Size,
  chunks: Chunks,
  scanner: Scanner,
  at: Size? = none,
  key: Int = Int.min_value(),
}

// Reads the rows that have this key. It's only sure to find out the next row's.
fn Cursor.read(edit self, key: Int, edit forecasts: Forecasts, plan: Plan) {
  loop {
    if @at is some(start) {
      var next = key
      @at = @scanner.scan(@chunks.bytes(), start, edit forecasts, plan.sales, slot => {
        next = plan.order.key(slot)
        next == key
      })

      if next < key { fail OutOfOrder {} }
      if next > key {
        @key = next
        return
      }
    }

    if not @chunks.advance(plan.files[@file].source) {
      @key = past_all_keys
      return
    }

    @at = 0
  }
}

// `progress` is by file and job.
type Done { results: Results = Results {}, progress: Map<(Size, Size), Progress> = Map() }

fn Plan.run(self, job: Job) -> Done {
  var cursors = List<Cursor>()
  for number, file in @files {
    (start, end) = (@search(file, job.first), @search(file, job.end))
    if start > end { fail OutOfOrder {} }
    if start == end { continue }
    chunks = Chunks(start, end, @sizes.chunk_bytes)
    cursors.push(Cursor { file: number, chunks, scanner: Scanner(file.columns, @sales) })
  }

  var forecasts = Forecasts(@sizes.band), tally = Tally(@rules, @sales)
  for edit cursor in cursors { cursor.read(Int.min_value(), edit forecasts, self) }
  while cursors.map(cursor => cursor.key).min() is some(key) and key != past_all_keys {
    if key < (job.first else key) or key >= job.end { fail OutOfOrder {} }
    for edit cursor in cursors {
      if cursor.key == key { cursor.read(key, edit forecasts, self) }
    }

    tally.name_methods(forecasts.methods)
    for slot, batch in forecasts.filed { tally.add(batch, slot.issue, @sales) }
    forecasts.clear_batches()
  }

  var done = Done { results: tally.into_results(@sales) }
  done.results.add_rows(forecasts)
  for cursor in cursors {
    done.progress[(cursor.file, job.number)] = cursor.scanner.progress
  }

  done
}

fn Plan.run_all(self) -> Results {
  jobs = @jobs()
  Done { results, progress } = cores.fold(
    jobs,
    :any_order,
    Done {},
    job => @run(job),
    (edit all, take one) => {
      all.results.merge(one.results)
      for place, lines in one.progress { all.progress[place] = lines }
    },
  )

  var all = results
  for number, file in @files {
    var whole = Progress {}
    for job in jobs {
      whole.add(progress.get((number, job.number)) else Progress {})
    }

    if whole.first_late is some(line) {
      all.late.push(LateFile {
        name: file.source.name,
        count: whole.late,
        first_line: file.source.first_line + line,
      })
    }
  }

  all
}

// Declines unless the files are all regular files, in one order, with only ordinary rows.
pub fn score(paths: [Path], sales: Sales, rules: Rules, sizes: Sizes) -> Results {
  files = paths.map(path => {
    source = Source.open(path)
    File { columns: Columns.of(source.header) catch _ { fail Declined {} }, source }
  })

  for order in Order.all {
    return Plan { order, files, sales, rules, sizes }.run_all() catch OutOfOrder(_) { continue }
  }

  fail Declined {}
}
