// Another program rewrites a file in place, before each of a run's file operations in turn.
import file_details
import io
import sim
import system { FakeDisk, FileTime }
import ../findings { Stop }
import ../helpers { Outcome, outcome }
import ../samples { Sample }
import ../settings { Rules, Sizes }

with Fs, Disk, FileInfo, FileControl = FakeDisk.new()

const sizes = Sizes { chunk_bytes: 200, job_bytes: 100 }

// Two products, and a file for each of two methods, with four days of issue.
fn two_methods() -> Sample {
  var sales = "product,group,date,units\n"
  for product in ["p", "q"] {
    for day in 10..17 { sales.add("{product},g,2026-01-{day},11\n") }
  }

  forecasts = ["a", "b"].map(method => {
    var text = "method,product,issued,date,units\n"
    for day in 12..16 {
      for product in ["p", "q"] {
        text.add("{method},{product},2026-01-{day},2026-01-{day + 1},11\n")
      }
    }

    text.into_bytes()
  })

  Sample { rules: Rules { unit: :day, season: 2 }, sales: sales.into_bytes(), forecasts }
}

fn overwrite(path: Path, contents: [u8], seconds: Int) {
  file = io.open_to_write(path)
  file.write_at(0, contents)
  file.resize(contents.size)
  file_details.set_times(path, FileTime.from_seconds(seconds), FileTime.from_seconds(seconds))
}

// `seconds` is how much later the file's time of change becomes.
data Rewrite { path: Path, before: List<u8>, after: List<u8>, seconds: Int }

type Verdict = old_version | new_version | refused | mixed

fn outcome_of(paths: [Path], rules: Rules) -> Outcome {
  outcome(() => findings.of("sales.csv", paths, rules, sizes))
}

// What comes of the run for each moment of the rewrite, up to its last read. A verdict that's the
// same as the one before is left out.
fn verdicts(paths: [Path], rules: Rules, rewrite: Rewrite) -> List<Verdict> {
  Rewrite { path, before, after, seconds } = rewrite
  wholes = [before, after].map(contents => {
    overwrite(path, contents, 0)
    outcome_of(paths, rules)
  })

  refusal = Stop { exit_code: 2, message: "{path}: changed while it was being read" }
  known = wholes + [Outcome.stopped(refusal)]
  var all = List<Verdict>()
  for operation in 1..Int.max_value() {
    overwrite(path, before, 0)
    (code, reads_by_then) = sim.pause_at_file_operation(
      operation,
      1m,
      () => sim.process(() => u8(known.find(outcome_of(paths, rules)) else known.size)),
      _ => {
        overwrite(path, after, seconds) catch _ { panic("the fake disk works") }
        Disk.read_at_yielding.calls.size
      },
    )

    if reads_by_then is none or reads_by_then == Disk.read_at_yielding.calls.size { break }
    all.push(Verdict.all[code else panic("the run ended")])
  }

  all.dedup()
  all
}

// What the file becomes, and how much later its time of change is.
fn changed(text: [u8]) -> (List<u8>, Int) {
  each(
    (text.replace(",11\n", ",22\n"), 1),
    (text.replace(",11\n", ",xx\n"), 1),
    (text.replace(",11\n", ",333\n"), 0),
    (copy text[..text.size / 2], 0),
    (List<u8>(), 1),
  )
}

test "a change to any file stops the run, from its first opening until all are read" {
  set_time_limit(120s)

  var files = two_methods()

  // The quick readers decline a quote inside a name, so these are opened twice.
  if each(false, true) {
    files.sales.extend("\"12\"\" pizza\",g,2026-01-10,11\n")
    files.forecasts[1].extend("b,\"12\"\" pizza\",2026-01-15,2026-01-16,11\n")
  }

  paths = files.save()
  path: Path = each("sales.csv", paths[0], paths[1])
  before = io.read(path)
  (after, seconds) = changed(before)
  expect verdicts(paths, files.rules, Rewrite { path, before, after, seconds })
    == [:new_version, :refused]
}

// Blank lines move from the end of a file to between its rows, so a job can stop short of where the
// next one begins. Neither the size nor the time shows it.
test "no row is skipped if the rows move between two jobs' searches" {
  // With no delays the jobs run in turn, so each is read before the next one searches. A move that
  // comes after both searches is among the changes that README.md says go unseen.
  sim.set_max_delay(0ms)

  files = two_methods()
  lines = files.forecasts[0].utf8_lossy().lines().map(line => "{line}\n")
  (padding, at) = ("\n".repeat(lines[1].size), each(1..lines.size))
  before = concat([lines.join(""), padding])
  after = concat([lines[..at].join(""), padding, lines[at..].join("")])

  // Both versions have the same findings.
  paths = files.save()
  expect verdicts(paths, files.rules, Rewrite { path: paths[0], before, after, seconds: 0 })
    == [:old_version]
}
