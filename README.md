# Speakers Waiting for Partners

`partners` is a command for a loudspeaker workshop. The two drivers of a stereo pair, the parts that make the sound, have to measure nearly alike. You give `partners` each day's measurements, and it prints a ticket for each pair to build. Drivers that have no partner yet wait on a shelf, which it remembers from day to day, and it holds a driver back when a closer partner is likely to be made soon. When one driver of a sold pair fails, it finds a new partner for the one that survives.

## A day's pairing

Build the program, and make an empty shelf:

    stet build -o partners
    ./partners init

A pair is **premium** if its drivers are within 0.5 dB of each other at every measured frequency, and **standard** if they're within 1 dB. A driver is **overdue** once it has waited 14 days, and **recent production** is the drivers of the last 28 days. To make a shelf with other numbers, give `init` the options `--premium`, `--standard`, `--wait` and `--recent`.

Measurements are a CSV file, with a column for each frequency in Hz and a row of levels in dB for each driver. This is [examples/tuesday.csv](examples/tuesday.csv):

    serial,100,1000,10000
    W-10,84.3,87.3,85.2
    W-11,86.0,88.1,87.0
    W-12,86.8,88.8,87.7

Give each day's file to `pair`. You can leave out `--date` for today's work.

    ./partners pair examples/monday.csv --date 2027-01-04
    ./partners pair examples/tuesday.csv --date 2027-01-05

Monday's run makes four premium pairs, and leaves W-09 on the shelf. Tuesday's prints:

    Ticket 5  STANDARD  2027-01-05
      W-09 + W-10
      largest difference 0.8 dB at 1000 Hz (limit 1 dB)

    Waiting
      W-11  0 days  held: fits W-12 as standard, but 4 premium matches in the last 2 days
      W-12  0 days  fits W-11, which is held

    2027-01-05: 3 new drivers, 0 premium and 1 standard pairs, 2 waiting

Drivers are only paired when `pair` runs, so run it with no file on a day without production. These commands are also useful:

    ./partners waiting           # List the shelf.
    ./partners pair --dry-run    # See what would be paired today, and save nothing.
    ./partners tickets W-02      # Print tickets again: all, a driver's, or with --date a day's.
    ./partners withdraw W-12     # Remove a waiting driver that's damaged or badly measured.

Everything is kept in shelf.json, so back that up. Give each model of driver its own file with `--shelf FILE`.

The exit code is 1 if the request was refused, 2 for a wrong option or trouble with a file, and 3 if the report couldn't be printed. If a run is cut off, it's safe to run it again, and `tickets --date` prints what it had saved.

## How pairs are chosen

Customers come first, so `pair` begins by filling any [orders for repairs](#orders). It then goes through the shelf:

1. Each waiting driver gets a turn, the most unusual first. That's the one that could pair with the fewest drivers of recent production, whether or not they've been paired.
2. It looks for its closest partner, which is the one whose largest difference at any frequency is smallest. If that makes a premium pair, it takes it.
3. Otherwise it's held, if recent production made premium matches for it so often that another is due by the day that it becomes overdue.
4. If it isn't held, it takes that closest partner as a standard pair, if there's one within tolerance.

An overdue driver is never held, and it alone may take a partner that was held on an earlier turn.

### Premium-only days

`pair --premium-only`, with or without a file, is for a day when no standard cabinets are built. Drivers take their turns as usual, and one whose closest partner makes a premium pair takes it. Any other stays on the shelf, and so does its standard partner, which may still make a premium pair later in the run. A waiting driver that fits another is listed with the closest:

    F  0 days  fits G as standard, but today is premium only

It still writes a standard ticket in two cases:

- Orders are filled first, as on any day, since a repair needs no new cabinet.
- Two overdue drivers that could be paired are never both left waiting. So once the premium pairs have been made, each overdue driver that's left takes the closest overdue one within the standard tolerance. `--dry-run` shows whether that would happen.

The option lasts for one run, and no other command takes it. Days of waiting go on counting, and the next `pair` without it matches the shelf as usual, even on the same day.

## Repairs

When one driver of a pair fails, the other is its **survivor**. `replace` writes a new ticket for the survivor and the closest waiting driver, which ends the old pair.

    ./partners replace --failed W-02

It goes by the survivor's levels on record. Drivers drift with age, so you can give a fresh measurement with `--remeasured FILE`. A premium pair stays premium unless you add `--allow-standard`.

### Orders

With `--order`, a `replace` that finds nothing close enough opens an order, and `./partners orders` lists those that are open:

    Order 1  2026-03-04  A needs a premium partner  (B failed)

It says "standard" if the pair is standard, or with `--allow-standard`. The order keeps the survivor's levels, which are the fresh ones if you gave any. Until it's filled the old pair stays current, with its records unchanged, and a `replace` that names either driver is refused.

`pair` fills orders after reading its file and before any other matching, lowest number first. Each takes the driver that `replace` would, and one that nothing suits delays no other. The ticket says `(C replaces B, order 1)`. The report's last line doesn't count it as a pair, and ends as in `; orders: 1 filled, 0 open` if any was filled or is still open.

`./partners orders --cancel 1` closes an order without filling it. If the order had other levels than its survivor's record, `replace` for that survivor is then refused without `--remeasured`, until it has a new ticket. Whatever its levels were, the order's failed driver likewise needs `--remeasured` to be a survivor.

### Pairs with no record

For a pair that was sold before the shelf was kept, name both drivers, and give a file that has the survivor:

    ./partners replace --failed X --survivor Y --remeasured y.csv

Such a pair counts as premium, and may have an order like any other. The request is refused if X or Y is on record, or if they're the same, whatever leading zeros an all-digit serial has.

Once there's a ticket or an order, both are on record, and cancelling the order takes them off again. Neither ever counts in recent production, or in its number of days. X has no levels on record. Y's new pair can be repaired like any other.

## Old rows and spreadsheets

### Giving a file again

It's safe to give `pair` a file twice. It skips a row that's already on record, and one that has an open order's survivor with that order's levels.

The shelf also remembers each measurement, meaning a serial with its levels, that no longer counts. Such a measurement is **retired**, which happens in four ways:

- Its driver is withdrawn.
- A survivor's fresh measurement takes its place.
- Its order is cancelled, and it doesn't stay on record.
- It's the failed driver's row, with any leading zeros, in the file for a pair with no record. While that driver is on record, `pair` refuses any row for it that isn't retired.

`pair` skips a retired row, whatever leading zeros an all-digit serial has. If the serial isn't on record, the report begins with a line such as `Skipped as withdrawn: A, C`. A retired measurement isn't recent production.

A withdrawn serial with other levels has been measured again, and joins the shelf. That's also how to undo a mistaken withdrawal.

`replace` refuses a file whose row for the survivor is retired, unless it's as on record, or is from an order that was cancelled since the survivor's last ticket. With `--survivor` it takes any row.

### Serials that a spreadsheet changes or invents

A spreadsheet may save 007 as 7. So `pair` and `replace` refuse a file with a serial that's all digits, isn't on record, and differs only in leading zeros from one that's on record or in the same file. A07 and A7 are different drivers, and so are 007 and 7 on an older shelf that has both.

`pair` also refuses a file with one of these serials, in capitals or not, unless it's on record. It does so even if the row is retired.

- It's AVERAGE, AVG, MEAN, MEDIAN, MIN, MAX, STDEV, SUM or TOTAL.
- It's #N/A, or it begins with `#` and ends with `!` or `?`.
- It has digits, perhaps a point and more digits, `E+` and digits, as when 202701090001 is saved as 2.02701E+11. 1E5 is still a serial.

## Limits

The program goes by the shelf's records, which can differ from the drivers themselves.

A file of measurements can mislead it:

- A file needn't end with a line break. So one that's cut off inside its last number is accepted, with 90.9 read as 90, and that driver may be ticketed by the wrong level.
- An old row isn't recognised if its levels were rounded, or if its serial was changed in a way that isn't listed above. So it can bring back a withdrawn driver, or put one driver on record twice.
- Only the invented serials that are listed above are recognised, so a row called `Overall` becomes a driver.

A repair doesn't always know a driver's history:

- Without `--order`, a search that finds nothing is forgotten, along with the failure and any fresh levels, since those only go on record with a new ticket. So give `--remeasured` again next time. Otherwise the survivor is matched by its old levels, and the real pair may be out of tolerance. Nor does anything then stop the failed driver from being ticketed as a survivor.
- A row that's as on record always passes as fresh. So a driver's first file can still get it a ticket, after a cancelled order has shown that it drifted or failed.
- Once the order for a pair with no record is cancelled, its failed driver is only known by the row that was retired, if the fresh file had one. Any other row for it joins the shelf.
- A second repair goes by the grade of the pair's current ticket, and not the grade that was first sold. So once a premium pair has been repaired as standard, its next repair may be standard without `--allow-standard`.

A shelf only knows what's in its own file:

- A restored backup forgets the tickets that were written after it, so their drivers can be paired again.
- A driver is a serial on one shelf. Nothing notices one that's on two shelves, or is entered under two serials that differ in more than leading zeros.
- Few edits to the shelf's file are noticed. It's refused if a pair is out of tolerance, or if a driver is in two current pairs, in two open orders, or in either and on the shelf too.
- A shelf that has no drivers and takes other frequencies forgets every measurement that it had retired.
- A shelf doesn't know what was withdrawn or measured again under a release that didn't retire measurements.
- Earlier releases' cancellations only left a retired row, and only if the survivor's levels weren't on record. So after one of those, neither driver needs `--remeasured`, and the order's row is refused like any other that's retired.

Very large batches are slow. A day of 100 drivers takes about 0.1 s, and reading and saving a history of 50,000 adds about 0.4 s. The time grows with waiting drivers times recent ones, so 20,000 in one batch take about a minute. It also grows with the square of the open orders, and filling 10,000 takes about 1.5 s.

## What's proved, and what's tested

The three promises of [SPEC.md](SPEC.md) are proved, of the records that are saved:

1. Every current ticketed pair meets its grade's tolerance at every measured frequency.
2. No driver belongs to two current pairs, and a ticketed pair is never broken up for a better match. A pair only ends when `replace` or an order gives it a new ticket that replaces its failed driver.
3. `pair` never leaves two overdue drivers waiting that could be paired, even with `--premium-only`.

These are also proved of the records that any command saves:

- No driver is both in a pair and on the shelf, and a ticket is never changed or removed.
- A driver stays on record, with its date and its levels. There are three exceptions: `withdraw` removes a waiting driver, cancelling an order removes a pair that had no record, and a replacement may give its survivor fresh levels.
- A measurement is retired when it leaves the record, or when its order is cancelled and it isn't on record. No other is retired, except under the serial of a failed driver that has just come on record.
- While the shelf keeps its frequencies, a retired measurement never puts a driver on the shelf. So a withdrawn driver can't come back by the same row.
- No serial is added that's all digits and differs only in leading zeros from another on record.
- A shelf's tolerances and days never change, and nor do its frequencies while it has drivers.
- Customers come first: no waiting driver would suit an order that's still open. Nor would any driver that the command has just paired with another from the shelf.
- An order stays open and unchanged until it's cancelled, or filled by exactly one ticket. That ticket goes by the order's levels, and has its grade or better. An order's number is never reused.
- A ticketed pair's cancelled order is saved, and is never changed or removed.
- Neither driver of an open order is on the shelf, or in another open order.

These are proved of `pair`:

- It saves every driver that was read from its file, with those levels, unless the row is retired or is an open order's. A new driver's wait starts on that day.
- It never adds a serial that's recognised as a spreadsheet's invention. Recognising them is only tested.
- Without `--premium-only`, it leaves no overdue driver waiting beside any driver that it could be paired with.
- With `--premium-only`, it leaves no two drivers waiting that would make a premium pair. It only writes a standard ticket to fill an order, or for two overdue drivers.

These are proved of `replace`:

- It finds a replacement whenever a waiting driver would do, unless it refuses the date, the pair, the survivor's record or the fresh file.
  - A pair is refused if it isn't current, or has an open order. With `--survivor`, it's refused if either serial is on record, or both are the same.
  - With no fresh file, a survivor's record is refused if it's in doubt. That's when an order that was cancelled since its last ticket had it as failed, or had other levels for it.
  - A file is refused for leading zeros, for other frequencies, for lacking the survivor, or for contradicting a waiting driver's record. Without `--survivor`, it's also refused if the survivor's row is retired, and is neither as on record nor from an order that was cancelled since its last ticket.
- No ticket or order that it writes goes by a record that's in doubt, or by such a retired row. With a fresh file, it goes by that file's row.
- With `--survivor`, any row that the file has for the failed driver is retired along with the ticket or the order.
- Its ticket gives the survivor the closest waiting driver, and a premium pair stays premium unless you add `--allow-standard`. Any levels that the fresh file gives for those two drivers are the ones that count.
- With `--order`, every request that isn't refused for one of those reasons gets a ticket, or an order if no waiting driver would do. The order has the grade that's needed and the survivor's levels, which are the fresh ones if you gave any. It changes no driver's record.

It's proved of both commands that a dry run saves nothing, and that any other run saves before it prints its report.

The proofs start from the options, the measurements and the shelf as they were read, and stop at the records that are handed over to be saved. They don't rule out a panic. These things are only tested:

- The program reads the CSV, works out today's date, and passes each option on to the code that uses it.
- The saved file holds those records and reads back the same, as do the files of earlier releases.
- A save is whole, through crashes, power cuts and simultaneous runs.
- Tickets, lists and refusals have the right text, with the count of new drivers and the names of those skipped.
- Orders are filled lowest number first, each with its closest driver, and a pair with no record is left out of recent production.
- Drivers take their turns, choose partners, break ties and are held as described, and the report gives the right reason for each wait.
- A ticket has the best grade that it meets, and a premium-only day makes its premium pairs before it pairs overdue drivers as standard.

The tests compare the choice of pairs with a plain model, through months with premium-only days, replacements, orders, withdrawals and rows that are given again. They also draw runs of repairs and cancellations, and check each ticket against the newest measurements and the failures that the shelf accepted.

To check all of this, run `stet prove --thorough` and `stet test --thorough --scripts`. What every save must keep is stated in [src/stock/rules.stet](src/stock/rules.stet).
