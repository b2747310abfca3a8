import system { FakeDisk }
import ./plain
import ./samples { Sample, sample }

with Fs, Disk, FileInfo, FileControl = FakeDisk.new()

type Outcome = found(Findings) | stopped(Stop)

fn outcome(find: fn() -> Findings fails Stop) -> Outcome {
  :found(find() catch stop { return :stopped(stop) })
}

fn expect_plain_outcome(files: Sample) {
  paths = files.save()
  expect outcome(() => of("sales.csv", paths, files.rules))
    == outcome(() => plain.findings_of("sales.csv", paths, files.rules))
}

test "generated files give the plain version's findings, or its message" (
  seed: u32,
  is_tidy: Bool,
) {
  expect_plain_outcome(sample(seed, is_tidy))
}

const example_sales: [u8] = embed "../example/sales.csv"
const example_forecasts: [u8] = embed "../example/forecasts.csv"

test "the example gives the plain version's findings" {
  rules = Rules { unit: :month, season: 12 }
  expect_plain_outcome(Sample { rules, sales: example_sales, forecasts: [example_forecasts] })
}
