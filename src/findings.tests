// Compares the findings with plain.tests, on whole sets of files. More tests are in findings/.
import system { FakeDisk }
import ./helpers { outcome }
import ./plain
import ./samples { Sample, any_horizons, sample }
import ./findings/setup { expect_plain_outcome, horizons_of, small }

with Fs, Disk, FileInfo, FileControl = FakeDisk.new()

test "generated files give the plain version's findings, or its message" (
  seed: u32,
  is_tidy: Bool,
  is_cut_small: Bool,
) {
  expect_plain_outcome(sample(seed, is_tidy), if is_cut_small { small } else { Sizes {} })
}

test "generated files give the plain version's findings in any horizons" (
  seed: u32,
  cuts: u32,
  is_tidy: Bool,
  is_cut_small: Bool,
) {
  var files = sample(seed, is_tidy)
  files.rules.horizons = any_horizons(cuts)
  expect_plain_outcome(files, if is_cut_small { small } else { Sizes {} })
}

const example_sales: [u8] = embed "../example/sales.csv"
const example_forecasts: [u8] = embed "../example/forecasts.csv"

test "the example gives the plain version's findings" {
  rules = Rules { unit: :month, season: 12 }
  expect_plain_outcome(
    Sample { rules, sales: example_sales, forecasts: [example_forecasts] },
    each(small, Sizes {}),
  )
}

test "the quick readers don't decline ordinary files" (seed: u32) {
  files = sample(seed, true)
  paths = files.save()
  var watch = Watch()
  sold = ledger.read("sales.csv", files.rules.unit, small, edit watch)
  var streamed =
    in_order.score(paths, sold, files.rules, Sizes { ..small, job_bytes: 1 << 14 }, edit watch)
  expect streamed.take_cards(sold, files.rules.horizons)
    == plain.findings_of("sales.csv", paths, files.rules).cards
}

test "cores that take jobs at the same time find what one would" {
  var files = sample(each(1..4), true)
  if each(false, true) { files.rules.horizons = horizons_of("1-2,4-17,18-") }
  paths = files.save()
  expected = plain.findings_of("sales.csv", paths, files.rules)
  simulate(() => {
    // A read that fails may stop the run, but mustn't change what's found.
    match outcome(() => of("sales.csv", paths, files.rules, small)) {
      :found(found) => expect found == expected
      :stopped(stop) => expect stop.exit_code == 2
    }
  })
}
