// Compares the command with model.tests, on made-up files.
import sim
import server/scenarios { CommandResult, run_command }
import ../calendar { Unit }
import ../main { with_files }
import ../model { World }

// Gives the scene a command line that scores the world's files, to which it can add options.
fn with_world(world: World, period: Unit, scene: fn(Str)) {
  with_files([("s.csv", world.sales_file()), ("f.csv", world.forecast_file())], () => {
    scene("s.csv f.csv --period {period.name} --season {world.season}")
  })
}

test "the command agrees with a plain model" (period: Unit) with scenarios {
  world = model.any_world(period.name)
  (totals, summary) = world.expected()
  with_world(world, period, command => {
    result = run_command("{command} --csv")
    expect result.stdout == totals and result.stderr.starts_with(summary)
    expect run_command(command).stdout.contains(world.expected_overrides())
  })
}

test "the command agrees with a plain model in horizons" (period: Unit) with scenarios {
  world = model.any_world(period.name)
  horizons = sim.one_of(["1,2", "1,2-", "1-2", "1-", "1", "2-9", "1,3", "3-"])
  (totals, summary, outside) = world.expected_in(horizons)
  with_world(world, period, start => {
    command = "{start} --horizons {horizons}"
    result = run_command("{command} --csv")
    expect result.stdout == totals and result.stderr.starts_with(summary)
    expect result.stderr.lines().filter(line => line.contains("outside")).join("") == outside
    expect run_command(command).stdout.contains(world.within(horizons).expected_overrides())
  })
}

test "the command agrees with the model on what's missing, whatever else is left out" (period: Unit)
    with scenarios {
  world = model.any_patchy_world(period.name)
  horizons = sim.one_of(["1-", "1", "2-", "1,2", "3-"])
  exclude = world.guesses.first_items(Sim.below(2)).map(g => g.method)
  with_world(world, period, start => {
    var command: Text = start
    if horizons != "1-" { command.add(" --horizons {horizons}") }
    for method in exclude { command.add(" --exclude {method}") }

    counts = run_command("{command} --csv").stderr
    unsold = counts.lines().filter(line => line.contains("last sales") or line.contains("product"))
    expect unsold.join("\n") == world.expected_unsold().join("\n")
    expect counts.lines()[1..].filter(line => not line.starts_with("  ")).join("\n")
      == world.expected_unscored(horizons, exclude)
    expect run_command(command).stdout.contains(".\n{counts}\nRecommendations\n")
  })
}

// The report's sections, apart from the recommendations.
fn without_advice(report: Str) -> List<Text> {
  report.split_text("\n\n")
    .filter(part => not part.starts_with("Recommendations\n"))
    .map(part => "{part}")
}

test "a preference agrees with the model, and changes only the advice" (
  period: Unit,
  has_horizons: Bool,
) with scenarios {
  world = model.any_close_race(period.name)
  horizons = sim.one_of(["1,2-", "1-2", "2"])
  totals = if has_horizons { world.expected_in(horizons).0 } else { world.expected().0 }
  prefer = if world.prefer is some(method) { " --prefer {method}" } else { "" }
  with_world(world, period, start => {
    var command: Text = start
    if has_horizons { command.add(" --horizons {horizons}") }

    (before, after) = (run_command("{command} --csv"), run_command("{command}{prefer} --csv"))
    expect after == CommandResult { stdout: totals, stderr: before.stderr }
    expect after.stdout.replace(",yes", ",") == before.stdout.replace(",yes", ",")
    expect without_advice(run_command("{command}{prefer}").stdout)
      == without_advice(run_command(command).stdout)
  })
}
