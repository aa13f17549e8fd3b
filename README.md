# Speakers Waiting for Partners

`partners` matches newly measured loudspeaker drivers into stereo pairs, with each other and with those left on the shelf from earlier days. It prints a ticket for each pair, holds a driver back when a better partner is likely, and finds a replacement when one driver of an old pair fails, at once or by an order.

## Running it

Build it with `stet build -o partners`. Measurements are a CSV file, with a column for each frequency in Hz and a row of levels in dB for each driver, as in [examples/](examples/monday.csv). A file needn't end with a line break, so one that's cut off inside its last number is accepted, with 90.9 read as 90, and that driver may be ticketed by the wrong level.

    ./partners init --premium 0.5 --standard 1 --wait 14 --recent 28
    ./partners pair examples/monday.csv --date 2027-01-04
    ./partners pair examples/tuesday.csv --date 2027-01-05

The last of those prints:

    Ticket 5  STANDARD  2027-01-05
      W-09 + W-10
      largest difference 0.8 dB at 1000 Hz (limit 1 dB)

    Waiting
      W-11  0 days  held: fits W-12 as standard, but 4 premium matches in the last 2 days
      W-12  0 days  fits W-11, which is held

    2027-01-05: 3 new drivers, 0 premium and 1 standard pairs, 2 waiting

And later:

    ./partners waiting                  # list the shelf
    ./partners pair --dry-run           # see what would be paired today, with no new drivers
    ./partners pair --premium-only      # leave standard pairs on the shelf for another day
    ./partners replace --failed W-02    # find a new partner for W-02's survivor
    ./partners orders                   # list the replacements that are on order
    ./partners tickets W-02             # print tickets again: all, a driver's, or with --date a day's
    ./partners withdraw W-12            # remove a waiting driver that's damaged or badly measured

`replace` matches the survivor by its levels on record, or by a fresh one if you give `--remeasured FILE`. A premium pair stays premium unless you add `--allow-standard`. Without `--order`, a search that finds nothing is forgotten, along with the failure and any fresh levels.

Everything is kept in shelf.json, so back that up. Give each model of driver its own file with `--shelf FILE`. `--date` defaults to today.

The exit code is 1 if the request was refused, 2 for a wrong option or trouble with a file, and 3 if the report couldn't be printed. If a run is cut off, it's safe to run it again, and `tickets --date` prints what it had saved.

## Premium-only days

`pair --premium-only`, with or without a file, is for a day when no standard cabinets are built. Drivers take their turns as usual, and one whose closest partner makes a premium pair takes it. Any other stays on the shelf, and so does its standard partner, which may still make a premium pair later in the run. A waiting driver that fits another is listed with the closest:

    F  0 days  fits G as standard, but today is premium only

It still writes a standard ticket in two cases:

- Orders are filled first, as on any day, since a repair needs no new cabinet.
- Two overdue drivers that could be paired are never both left waiting. So once the premium pairs have been made, each overdue driver that's left takes the closest overdue one within the standard tolerance. `--dry-run` shows whether that would happen.

The option lasts for one run, and no other command takes it. Days of waiting go on counting, and the next `pair` without it matches the shelf as usual, even on the same day.

## Orders

With `--order`, a `replace` that finds nothing close enough opens an order:

    Order 1  2026-03-04  A needs a premium partner  (B failed)

It says "standard" if the pair is standard, or with `--allow-standard`. The order keeps the survivor's levels, fresh if you gave them. Until it's filled the old pair stays current, with its records unchanged, and a `replace` that names either driver is refused.

`pair` fills orders after reading its file and before any other matching, lowest number first. Each takes the driver that `replace` would, and one that nothing suits delays no other. The ticket says `(C replaces B, order 1)`. The report's last line doesn't count it as a pair, and ends as in `; orders: 1 filled, 0 open` if any was filled or is still open.

`./partners orders --cancel 1` closes an order without filling it. If the order had other levels than its survivor's record, `replace` for that survivor is then refused without `--remeasured`, until it has a new ticket. Whatever its levels were, the order's failed driver likewise needs `--remeasured` to be a survivor.

Earlier releases' cancellations only left a retired row, and only if the survivor's levels weren't on record. So after one of those, neither driver needs `--remeasured`, and the order's row is refused like any other that's retired.

## Pairs with no record

    ./partners replace --failed X --survivor Y --remeasured y.csv --order

This serves a pair that was sold before the shelf was kept, with or without `--order`, and counts it as premium. It's refused if X or Y is on record, or if they're the same, whatever leading zeros an all-digit serial has.

Once there's a ticket or an order, both are on record, and cancelling the order takes them off again. Neither ever counts in recent production, or in its number of days. Any row that the file has for X is retired, whatever its leading zeros. X has no levels, so `pair` refuses a row for it that isn't retired. Y's new pair can be repaired like any other.

## Giving a file again

A measurement, meaning a serial with its levels, is retired when its driver is withdrawn, when a survivor's fresh one takes its place, when its order is cancelled and it doesn't stay on record, or when it's the failed driver's in the file for a pair with no record. The shelf remembers every one, until it has no drivers and takes other frequencies. `pair` skips such a row, whatever leading zeros an all-digit serial has. If the serial isn't on record, the report begins with a line such as `Skipped as withdrawn: A, C`. A retired measurement isn't recent production. `pair` also skips, without a word, a row that has an open order's survivor with that order's levels.

`replace` refuses a file whose row for the survivor is retired, unless it's as on record, or is from an order that was cancelled since the survivor's last ticket. With `--survivor` it takes any row.

A withdrawn serial with other levels has been measured again, and joins the shelf. That's also how to undo a mistaken withdrawal.

A spreadsheet may save 007 as 7. So `pair` and `replace` refuse a file with a serial that's all digits, isn't on record, and differs only in leading zeros from one that's on record or in the same file. A07 and A7 are different drivers, and so are 007 and 7 on an older shelf that has both.

A row whose levels were rounded isn't recognised, and nor is one whose serial was changed in any other way, unless the next section lists it. So it can bring back a withdrawn driver, or put one driver on record twice. Nor does a shelf know what was withdrawn or measured again under a release that didn't retire measurements.

## Rows that a spreadsheet invents

`pair` refuses a file with one of these serials, in any case, unless it's on record. It does so even if the row is retired.

- AVERAGE, AVG, MEAN, MEDIAN, MIN, MAX, STDEV, SUM or TOTAL.
- #N/A, or one that begins with `#` and ends with `!` or `?`.
- Digits, perhaps a point and more digits, `E+` and digits, as when 202701090001 is saved as 2.02701E+11. 1E5 is still a serial.

No other invented row is recognised, so one called `Overall` becomes a driver.

## How it chooses

Without `--premium-only`, once the orders have been served:

1. Each waiting driver gets a turn, the most unusual first. That's the one that could pair with the fewest drivers of the last `--recent` days, paired or not.
2. It looks for its closest partner, which is the one whose largest difference at any frequency is smallest. If that makes a premium pair, it takes it.
3. Otherwise it's held, if recent production made premium matches for it often enough that another is due within its `--wait` days.
4. If it isn't held, it takes that closest partner as a standard pair, if there's one within tolerance.

After `--wait` days a driver is overdue. It's never held, and it alone may take a partner that was held on an earlier turn.

## What's proved, and what's tested

Proved, of the records that any command saves:

- Every current ticketed pair is within its grade's tolerance at every measured frequency.
- No driver is in two current pairs, or both in a pair and on the shelf.
- A ticket is never changed or removed. A pair only ends when `replace` or an order gives it a new ticket that replaces its failed driver.
- A driver stays on record, with its date and its levels. There are three exceptions: `withdraw` removes a waiting driver, cancelling an order removes a pair that had no record, and a replacement may give its survivor fresh levels.
- A measurement is retired when it leaves the record, or when its order is cancelled and it isn't on record. No other is retired, except under the serial of a failed driver that has just come on record.
- While the shelf keeps its frequencies, a retired measurement never puts a driver on the shelf. So a withdrawn driver can't come back by the same row.
- No serial is added that's all digits and differs only in leading zeros from another on record.
- A shelf's tolerances and days never change, and nor do its frequencies while it has drivers.
- Customers come first: no waiting driver would suit an order that's still open. Nor would any driver that the command has just paired with another from the shelf.
- An order stays open and unchanged until it's cancelled, or filled by exactly one ticket. That ticket goes by the order's levels, and has its grade or better. An order's number is never reused.
- A ticketed pair's cancelled order is saved, and is never changed or removed.
- Neither driver of an open order is on the shelf, or in another open order.

Proved, of `pair`:

- It saves every driver that was read from its file, with those levels, unless the row is retired or is an open order's. A new driver's wait starts on that day.
- It never adds a serial that's recognised as a spreadsheet's invention. Recognising them is only tested.
- It never leaves two overdue drivers waiting that could be paired.
- Without `--premium-only`, it leaves no overdue driver waiting beside any driver that it could be paired with.
- With `--premium-only`, it leaves no two drivers waiting that would make a premium pair. It only writes a standard ticket to fill an order, or for two overdue drivers.

Proved, of `replace`:

- It finds a replacement whenever a waiting driver would do, unless it refuses the date, the pair, the survivor's record or the fresh file.
  - A pair is refused if it isn't current, or has an open order. With `--survivor`, it's refused if either serial is on record, or both are the same.
  - With no fresh file, a survivor's record is refused if it's in doubt. That's when an order that was cancelled since its last ticket had it as failed, or had other levels for it.
  - A file is refused for leading zeros, for other frequencies, for lacking the survivor, or for contradicting a waiting driver's record. Without `--survivor`, it's also refused if the survivor's row is retired, and is neither as on record nor from an order that was cancelled since its last ticket.
- No ticket or order that it writes goes by a record that's in doubt, or by such a retired row. With a fresh file, it goes by that file's row.
- With `--survivor`, any row that the file has for the failed driver is retired along with the ticket or the order.
- Without `--order`, the survivor gets the closest waiting driver, and a premium pair stays premium unless you add `--allow-standard`. Any levels that the fresh file gives for those two drivers are the ones that count. With `--order`, all of this is only tested.
- With `--order`, every request that isn't refused for one of those reasons gets a ticket, or an order if no waiting driver would do. The order has the grade that's needed and the survivor's levels, fresh if you gave them. It changes no driver's record.

Proved, of both: a dry run saves nothing, and any other run saves before it prints its report.

All of these rules go by the shelf's records, which can differ from the drivers themselves:

- A survivor's fresh levels only go on record with its new ticket. If `replace` finds nothing and opens no order, give `--remeasured` again next time. Otherwise it's matched by its old levels, and the real pair may be out of tolerance. Nor does anything then stop the failed driver from being ticketed as a survivor.
- A row that's as on record always passes as fresh. So a driver's first file can still get it a ticket, after a cancelled order has shown that it drifted or failed.
- Once the order for a pair with no record is cancelled, its failed driver is only known by the row that was retired, if the fresh file had one. Any other row for it joins the shelf.
- A driver is a serial on one shelf. Nothing notices one that's on two shelves, or is entered under two serials that differ in more than leading zeros.
- Few edits to the shelf's file are noticed. It's refused if a pair is out of tolerance, or if a driver is in two current pairs, in two open orders, or in either and on the shelf too.

The proofs start from the options, the measurements and the shelf as they were read, and stop at the records that are handed over to be saved. They don't rule out a panic. These are only tested:

- Reading the CSV, working out today's date, and passing each option on to the code that uses it.
- That the saved file holds those records and reads back the same, as do those from earlier releases.
- That a save is whole, through crashes, power cuts and simultaneous runs.
- The text of tickets, lists and refusals, with the count of new drivers and the names of those skipped.
- That orders are filled lowest number first, each with its closest driver, and that a pair with no record is left out of recent production.
- The order of turns, which partner a driver takes, ties, when to hold, and the reasons for waiting.
- That a ticket has the best grade that it meets, and that a premium-only day makes its premium pairs before it pairs overdue drivers as standard.

The tests compare the choice of pairs with a plain model, through months with premium-only days, replacements, orders, withdrawals and rows that are given again. They also draw runs of repairs and cancellations, and check each ticket against the newest measurements and the failures that the shelf accepted.

A day of 100 drivers takes about 0.1 s, and reading and saving a history of 50,000 adds about 0.4 s. The time grows with waiting drivers times recent ones, so 20,000 in one batch take about a minute. It also grows with the square of the open orders, and filling 10,000 takes about 1.5 s.
