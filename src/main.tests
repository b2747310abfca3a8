// How a run stops: its messages and exit codes. The command's other tests are in command/.
import sim
import server/scenarios { CommandResult, run_command, start_command, write_file }
import ./command/helpers { model_file, monthly, sales_file, stopped, with_worked_example }

// Runs the scene on a simulated machine that has the real main. Each file is a name and its text.
pub fn with_files(files: [(Str, Str)], scene: fn()) {
  scenarios.run(main, autostart: false, files: files.map(file => (file.0, file.1.bytes)), scene)
}

test "each mistake has its message and exit code" with scenarios {
  with_worked_example(() => {
    expect run_command("sales.csv x") == stopped(2, "x: no such file or folder")
    expect run_command("model.csv sales.csv")
      == stopped(1, "model.csv: line 1: there's no column named group")
    expect run_command("{monthly} --exclude modle")
      == stopped(2, `--exclude: no method is named "modle"`)
    expect run_command("sales.csv model.csv model.csv").stderr.contains("has two predictions for")
    expect run_command(each("sales.csv", "{monthly} --season 0")).exit_code == 2
    expect run_command("--help").stdout.contains("usage")
  })
}

test "two predictions from one day are refused, even from different files" with scenarios {
  files = [
    ("sales.csv", "product,group,date,units\na,g,2025-01-01,120\na,g,2026-01-01,100\n"),
    ("one.csv", "method,product,issued,date,units\nml,a,2025-12-15,2026-01-01,110\n"),
    ("two.csv", "method,product,issued,date,units\nml,a,2025-12-15,2026-01-01,111\n"),
  ]
  with_files(files, () => {
    expect run_command("sales.csv one.csv two.csv --period month")
      == stopped(1, `"ml" has two predictions for "a" on 2026-01-01, issued 2025-12-15`)
  })
}

test "a product that's in two groups is refused" with scenarios {
  files = [
    ("sales.csv", "product,group,date,units\na,tea,2025-01-01,120\na,wine,2026-01-01,100\n"),
    ("forecasts.csv", "method,product,issued,date,units\nml,a,2025-12-15,2026-01-01,110\n"),
  ]
  with_files(files, () => {
    expect run_command("sales.csv forecasts.csv --period month")
      == stopped(1, `sales.csv: line 3: "a" is already in the group "tea"`)
  })
}

test "monthly sales that begin in the middle of a month are refused" with scenarios {
  mid_months = List.filled_by(12, i => "a,g,2025-{(i + 1).zero_pad(2)}-15,100\n").join("")
  (first_date, rows) = each(
    ("2025-01-25", "a,g,2025-01-25,20\na,g,2026-01-01,100\n"),
    ("2025-01-15", "{mid_months}a,g,2026-01-15,100\n"),
  )
  with_worked_example(() => {
    write_file("s.csv", "product,group,date,units\n{rows}")
    write_file("f.csv", "method,product,issued,date,units\nml,a,2025-12-15,2026-01-01,150\n")
    expect run_command("s.csv f.csv --period month")
      == stopped(1, "s.csv: line 2: date {first_date} isn't the first day of a month")
  })
}

test "a file that's overwritten during a run is never scored as a mix" with scenarios {
  rows = List.filled_by(200, i => "m{i},tea,2026-02-20,2026-03-01,11\n").join("")

  // The quick reader declines the first row, so the file is read from start to end, in several
  // pieces.
  before = "method,product,issued,date,units\nm0,\"12\"\" pizza\",2026-02-20,2026-03-01,9\n{rows}"
  after = before.replace(",11\n", ",22\n")
  command = "sales.csv f.csv --period month --csv"
  with_worked_example(() => {
    var wholes = List<CommandResult>(), stops = 0
    for version in [before, after] {
      write_file("f.csv", version)
      wholes.push(run_command(command))
    }

    for operation in 1..Int.max_value() {
      write_file("f.csv", before)
      (result, change) = sim.pause_at_file_operation(
        operation,
        1m,
        () => run_command(command),
        _ => write_file("f.csv", after),
      )
      if change is none { break }
      if wholes.has(result) { continue }
      expect result == stopped(2, "f.csv: changed while it was being read")
      stops += 1
    }

    expect stops > 0
  })
}

test "damaged input gives a result or a message, and never a crash" (
  is_in_sales: Bool,
  position: u16,
  new_byte: u8?,
) with scenarios {
  var input = copy (if is_in_sales { sales_file } else { model_file }).bytes
  index = Int(position) % input.size
  if new_byte is some(byte) { input[index] = byte } else { input.truncate(index) }
  with_worked_example(() => {
    write_file(if is_in_sales { "sales.csv" } else { "model.csv" }, input)
    result = run_command(monthly)
    expect result.exit_code == 0 or (result.exit_code == 1 and result.stdout.is_empty())
  })
}

test "a reader that goes away ends the tool with 141" with scenarios {
  with_worked_example(() => {
    process = start_command(monthly)
    process.close_output()
    expect process.wait_for_exit(1m) == 141
  })
}
