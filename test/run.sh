#!/bin/sh
# Takes the built program, $PROGRAM, through a shelf's life. It runs in an empty folder.
set -eu

expect_text() {
  grep -qF -- "$1" out || { echo "expected '$1', but got: $(cat out)"; exit 1; }
}

"$PROGRAM" init > out
printf 'serial,100,1000\nA,85,90\nB,85.1,90.2\n' > first.csv
"$PROGRAM" pair first.csv --date 2020-01-01 > out
expect_text 'A + B'

# Eight benches each add a driver at once. They all fit, so four more pairs have to come out.
benches=
for bench in 1 2 3 4 5 6 7 8; do
  printf 'serial,100,1000\nN%s,70,70\n' "$bench" > "$bench.csv"
  "$PROGRAM" pair "$bench.csv" --date 2020-01-02 > "$bench.out" &
  benches="$benches $!"
done
for bench in $benches; do wait "$bench"; done
[ "$(cat ./*.out | grep ' + ' | grep -o 'N[1-8]' | sort | tr -d '\n')" = N1N2N3N4N5N6N7N8 ]
"$PROGRAM" tickets > out
expect_text '5 tickets'

printf 'serial,100,1000\nC,85,89.8\n' > spare.csv
"$PROGRAM" pair spare.csv > out
"$PROGRAM" replace --failed B > out
expect_text 'A + C  (C replaces B)'

# A shelf may be in another folder.
mkdir tweeters
"$PROGRAM" init --shelf tweeters/shelf.json > out
"$PROGRAM" pair first.csv --shelf tweeters/shelf.json > out
expect_text 'Ticket 1 '
