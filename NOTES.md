# Notes

## Open questions about the spec
None.

## Rules that must always hold
These hold while at most f of the n offices are faulty, in whatever order messages arrive.
1. Honest offices that finish include the same reports, in the same versions.
2. A bulletin has at least n - f reports, and so at least three.
3. If an honest office's report is included, it has the figures that the office filed.
4. No honest office votes against a report until n - f reports are sure to be included.
5. If their messages arrive in the end, all honest offices finish, with no deadline. The network
   is taken not to know the coin. The other rules hold even if it does.
6. A district with no included report is marked unknown, and never unconfirmed or normal.
7. A district is called normal only if an honest office really measured at least 75% of normal there.
   A notice's closing line calls every unnamed district normal, and never stands for one that any
   honest office measured below 75% this month, whether or not its report was included.
8. Every dry level is printed. A district that any included report shows to be dry is among the
   warnings, however few offices measure it. A dry level in force is in the bulletin, as a warning or
   as kept, and a notice names its district on that level's line and on no other dry level's.
9. The level in force is never milder than this month's own, and is normal only if this month's own
   is. From the last record to the next, a dry level in force gets milder only if it's lifted by
   hand, or an honest office really measured the new level or better there this month.
10. `--save` never replaces an ordinary file's contents unless they're the record that this run
    followed. A refused run leaves the file as it was, and one that's cut short leaves the old record
    or the new one, whole.
11. `--brief` changes only what's printed, and not the messages, the refusals or the saved record.

## Other rules
The input:
- An office's districts are those that the input gives it figures for, and every office knows them
  beforehand. A faulty one can't report on any others.
- An office may have no figures. Its report still counts toward the n - f.
- An unknown field, a negative figure and a normal of 0 are refused. A figure may be quoted, as "5.5".
- A month is written as YYYY-MM, with a year from 0000 to 9999. Anything else is refused, even null.
- Names match exactly, including case, and there's no fixed alphabet. So "Coastal" with a Latin a and
  with a Cyrillic one are two districts, and a name may imitate a row. Only these are refused, in the
  input or in a record, even for a district that's about to be dropped:
  - A name that's blank, has a control character, or has a blank that isn't a space, such as a
    braille blank or a Hangul filler.
  - Two districts, or two offices, whose names are the same, or differ only in the amount or kind of
    spacing, in invisible characters or in how an accent is encoded.
  - An office named "none" in any case, which would read as an empty list of reports left out.

The simulation:
- An office can be given only one behavior, and only once.
- An honest office's report may be left out just for being late.
- A false report has the district's normal where rainfall was below it, and 0 everywhere else.

What's printed:
- An included report that lacks a district's figure doesn't count toward that district's f + 1, and
  isn't "missing" in a notice.
- Every section of a bulletin is always printed, and says "none" if it's empty.
- Reports and districts are printed in the input's order. Of equally dry figures, the first office's
  is shown. Percentages are rounded down.
- A notice's lines go emergency, warning, watch, unconfirmed, unknown and "a report is missing". A
  district with no agreed figure is marked unknown even if a dry level is kept for it. A line with no
  districts is left off, and none is wrapped. A trace still comes first.
- The closing line reads "Rainfall was normal everywhere." if no district is named. The notice for an
  input with no districts is just its first line.
- Only an ASCII comma puts a name in quotes in a notice. Nothing in a name is escaped, even a quote.
- Output that can't be written may exit with 101.

Records:
- A record is refused if it's missing or malformed, has a "since" after its month, or isn't for a
  month before the input's. So is one with a dry district that the input lacks. Other districts that
  the input lacks are dropped.
- `--save` or `--last` given more than once is refused, even with the same file. So is `--lift` without
  `--last`, or of a district that isn't dry in the record.
- Lifting a district twice is the same as lifting it once. `--lift` doesn't excuse a dry district
  that's missing from the input.
- `--save` onto the input is refused by any name that leads to it, such as a link.
- A file with only spaces or line breaks in it isn't empty, so `--save` won't replace it.
- A refused run prints no bulletin, and refusals come before the trace. The record is written after
  the trace and before the bulletin, so a run that can't write it may have printed a trace.
- If the `--save` file changes during a run, as when another run saves to it, the record counts as
  one that can't be written. The other's is left in place.
