#!/bin/sh
# Tests the output and exit codes of the built program, $PROGRAM. It runs in an empty folder.
set -eu

# Runs a command, saves what it prints in the files out and err, and checks its exit code.
expect_exit() {
  expected_code=$1
  shift
  code=0
  "$@" > out 2> err || code=$?
  if [ "$code" != "$expected_code" ]; then
    echo "$*: expected exit code $expected_code, but got $code: $(cat err)"
    exit 1
  fi
}

expect_text() {
  grep -qF -- "$2" "$1" || { echo "expected '$2' in $1, but got: $(cat "$1")"; exit 1; }
}

cp "$(dirname "$0")/../examples/druk-path.json" tour.json

expect_exit 0 "$PROGRAM" itemize tour.json --guests 6
expect_text out 'Group cost    6,538.00'

# This goes through the Python that ships with the program.
expect_exit 0 "$PROGRAM" compare tour.json
expect_text out 'Sizes quoted at a loss: 1, 2, 3, 4, 7'
expect_text out 'Jump from 6 to 7 guests: vehicles'
expect_text out 'Jump from 8 to 9 guests: guides'

# For the largest party, the printed items still add up to the cost that compare prints.
expect_exit 0 "$PROGRAM" compare tour.json --to 1000 --separate 3
compared=$(tr -d ,. < out | awk '$1 == 1000 { print $2 }')
expect_exit 0 "$PROGRAM" itemize tour.json --guests 1000 --separate 3
itemized=$(tr -d ,. < out | awk '/[0-9] x / { cents += $NF } END { print cents }')
test "$itemized" -eq "$compared"

# Choosing takes longest when a small vehicle costs less per seat in hire and wages. With the
# drivers' beds it costs more here, so the 1,125 passengers get 159 minibuses and 4 SUVs.
sed 's/"per_drive": 95/"per_drive": 35/' tour.json > cheap-suv.json
expect_exit 0 "$PROGRAM" itemize cheap-suv.json --guests 1000
expect_text out '1,000 guests, 125 guides, 163 drivers'

# With a dear minibus, they get 375 SUVs. Comparing up to that size makes such a choice for each.
sed 's/"per_drive": 130/"per_drive": 400/' tour.json > dear-minibus.json
expect_exit 0 "$PROGRAM" compare dear-minibus.json --to 1000
compared=$(tr -d ,. < out | awk '$1 == 1000 { print $2 }')
expect_exit 0 "$PROGRAM" itemize dear-minibus.json --guests 1000 --places
expect_text out '1,000 guests, 125 guides, 375 drivers'
test "$(tr -d ,. < out | awk '/^Group cost/ { print $NF }')" -eq "$compared"

# A sheet of 100 sizes costs 5,150 parties. It's timed by hand, since this machine may be busy.
expect_exit 0 "$PROGRAM" sheet tour.json --to 100
expect_text out '58-100  1,127.00       4,863.00  58 guests, 1 separate'
expect_exit 0 "$PROGRAM" sheet tour.json --to 100 --bands 1000000000
expect_text out '91-100  1,119.00       7,680.00  91 guests, 0 separate'

# That last margin is what the party pays, less the cost that itemize shows.
expect_exit 0 "$PROGRAM" itemize tour.json --guests 91
itemized=$(tr -d ,. < out | awk '/^Group cost/ { print $NF }')
test $((91 * 111900 - itemized)) -eq 768000

# With a free leader, 90 of those 91 guests pay, and the cost is still that of 91.
expect_exit 0 "$PROGRAM" sheet tour.json --to 100 --bands 1000000000 --free-from 10
expect_text out '91-97  1,131.00       7,641.00  91 guests, 0 separate'
test $((90 * 113100 - itemized)) -eq 764100

expect_exit 2 "$PROGRAM" itemize missing --guests 6
expect_text err 'no such file or folder'

# A report that couldn't be written doesn't count as a success.
if [ -w /dev/full ]; then
  expect_exit 3 sh -c '"$PROGRAM" compare tour.json > /dev/full'
  expect_text err 'the output is incomplete'
fi

expect_exit 0 "$PROGRAM" --help
expect_text out usage
