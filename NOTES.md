# Notes

## Open questions

SPEC.md is a short brief, so these were decided here. The owner may want other answers.

- **What are the tolerances, and when is a driver overdue?** Each shelf sets its own when it's made. The defaults are 0.5 dB for premium, 1 dB for standard, and overdue 14 calendar days after the driver was measured. A tolerance is the same at every frequency.
- **What is a "better" partner, and when is one "likely"?** Better means premium in place of standard. It's likely if, at the rate of recent production, at least one premium partner is due before the driver is overdue.
- **Does an unusual driver come before an overdue one?** Yes. Being overdue doesn't move a driver up the queue. It means that the driver is no longer held, and may take a partner that is.
- **What about a pair that was sold before this program was used?** It has no record, so no replacement can be found for it.

## Rules that must always hold

1. The two drivers of a pair are within their grade's tolerance at every measured frequency.
2. No driver is in two current pairs.
3. A ticketed pair is never broken up for a better match. It only ends when one of its drivers fails and is replaced.
4. A day's matching never leaves two overdue drivers waiting that could be paired.
5. No driver or ticket is lost: a command is saved whole or not at all, and a ticket is saved before it's printed.
