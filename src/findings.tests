import system { FakeDisk }
import ./plain
import ./samples { Sample, sample }

with Fs, Disk, FileInfo, FileControl = FakeDisk.new()

const small = Sizes { band: 2, chunk_bytes: 700, job_bytes: 1500 }

type Outcome = found(Findings) | stopped(Stop)

fn outcome(find: fn() -> Findings fails Stop) -> Outcome {
  :found(find() catch stop { return :stopped(stop) })
}

fn expect_plain_outcome(files: Sample, sizes: Sizes) {
  paths = files.save()
  expect outcome(() => of("sales.csv", paths, files.rules, sizes))
    == outcome(() => plain.findings_of("sales.csv", paths, files.rules))
}

test "generated files give the plain version's findings, or its message" (
  seed: u32,
  is_tidy: Bool,
  is_cut_small: Bool,
) {
  expect_plain_outcome(sample(seed, is_tidy), if is_cut_small { small } else { Sizes {} })
}

const example_sales: [u8] = embed "../example/sales.csv"
const example_forecasts: [u8] = embed "../example/forecasts.csv"

test "the example gives the plain version's findings" {
  rules = Rules { unit: :month, season: 12 }
  expect_plain_outcome(
    Sample { rules, sales: example_sales, forecasts: [example_forecasts] },
    each(small, Sizes {}),
  )
}

test "the quick readers don't decline ordinary files" (seed: u32) {
  files = sample(seed, true)
  paths = files.save()
  sold = ledger.read("sales.csv", files.rules.unit, small)
  streamed = in_order.score(paths, sold, files.rules, Sizes { ..small, job_bytes: 1 << 14 })
  expect streamed.all_cards(sold) == plain.findings_of("sales.csv", paths, files.rules).cards
}
