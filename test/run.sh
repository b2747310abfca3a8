#!/bin/sh
# Tests the output and exit codes of the built program, $PROGRAM. It runs in an empty folder.
set -eu

# Runs a command, saves what it prints in the files out and err, and checks its exit code.
expect_exit() {
  expected_code=$1
  shift
  code=0
  "$@" > out 2> err || code=$?
  if [ "$code" != "$expected_code" ]; then
    echo "$*: expected exit code $expected_code, but got $code: $(cat err)"
    exit 1
  fi
}

expect_text() {
  grep -qF -- "$2" "$1" || { echo "expected '$2' in $1, but got: $(cat "$1")"; exit 1; }
}

# These are the examples in README.md.
cp "$(dirname "$0")"/../example/*.csv .
expect_exit 0 "$PROGRAM" sales.csv forecasts.csv --period month
expect_text out 'Compared 48 of 49 predictions.'
expect_text out 'clothes  last-season      8   6.50               no method beats it'
expect_text out 'drinks   smoothing       16  11.69       -71.4%'

expect_exit 0 "$PROGRAM" sales.csv forecasts.csv --period month --csv
expect_text out 'drinks,all,smoothing,16,187,'

expect_exit 0 "$PROGRAM" sales.csv forecasts.csv --period month --horizons 1,2-
expect_text out 'drinks   2-     smoothing        8  14.63       -64.2%'
expect_text out 'drinks   all    as above        16  11.69       -71.4%'

close="$(dirname "$0")/../example/close"
expect_exit 0 "$PROGRAM" "$close/sales.csv" "$close/forecasts.csv" --period month --prefer ets
expect_text out 'tea    ets      2  21.00       -58.0%  preferred to ml (MAE 20.00)'
expect_text out 'wine   ml       2  20.00       -60.0%'

expect_exit 2 "$PROGRAM" sales.csv forecasts.csv --period month --horizons ''
expect_text err '--horizons'

expect_exit 1 "$PROGRAM" forecasts.csv sales.csv
expect_text err 'no column named group'

# A part month is refused, from a file and from a pipe.
printf 'product,group,date,units\na,g,2025-01-25,20\na,g,2026-01-01,100\n' > part.csv
for command in '"$PROGRAM" part.csv' 'cat part.csv | "$PROGRAM" /dev/stdin'; do
  expect_exit 1 sh -c "$command forecasts.csv --period month"
  expect_text err "line 2: date 2025-01-25 isn't the first day of a month"
  [ ! -s out ]
done

expect_exit 2 "$PROGRAM" sales.csv missing
expect_text err 'no such file or folder'

expect_exit 0 "$PROGRAM" --help
expect_text out usage

# Runs a command once the tool has read the sales, and is waiting for its forecasts on a named pipe.
score_during() {
  rm -f pipe && mkfifo pipe
  timeout 60 sh -c "exec > pipe; $1; cat forecasts.csv" &
  "$PROGRAM" sales.csv pipe --period month
}

expect_exit 0 score_during 'chmod u+w sales.csv; touch pipe'
expect_text out 'Compared 48 of 49 predictions.'

expect_exit 2 score_during 'touch -t 202001010000 sales.csv'
expect_text err 'sales.csv: changed while it was being read'
[ ! -s out ]

expect_exit 0 sh -c '"$PROGRAM" /dev/stdin /dev/fd/3 --period month < sales.csv 3< forecasts.csv'
expect_text out 'Compared 48 of 49 predictions.'

# Standard error is a pipe whose reader has gone.
rm -f pipe && mkfifo pipe
expect_exit 141 sh -c 'exec 3<> pipe 2> pipe 3<&-; "$PROGRAM" sales.csv forecasts.csv --period month --csv'

# Whatever is printed, its loss gives 3, and a reader that has gone gives 141.
monthly='sales.csv forecasts.csv --period month'
for arguments in "$monthly" "$monthly --csv" --help -h "$monthly --help"; do
  for loss in '>&-' '> /dev/full'; do
    [ "$loss" = '>&-' ] || [ -c /dev/full ] || continue
    expect_exit 3 sh -c "\"\$PROGRAM\" $arguments $loss"
    expect_text err 'the output is incomplete'
  done

  expect_exit 141 sh -c "exec 3<> pipe > pipe 3<&-; \"\$PROGRAM\" $arguments"
done

if [ -c /dev/full ]; then
  expect_exit 3 sh -c '"$PROGRAM" sales.csv forecasts.csv --period month --csv 2> /dev/full'
  expect_text out 'drinks,all,smoothing,16,187,'
fi
