# Which Reports Make the Bulletin

Regional drought offices each measure the rainfall in a few districts, and they all have to issue the
same bulletin, even if one office in four is silent or lies. This program has the rules by which they
agree on which reports go in it, with no leader and no deadline. Its command runs the offices on a
simulated network, and prints the agreed reports, the district warnings and the areas left uncovered.

Each report is echoed until a quorum vouches for one version. A yes-or-no vote with a shared coin
then decides whether it's included. An office votes against the reports that are still missing only
after enough others have won. Of n offices, f = (n - 1) / 3 may be faulty, rounded down.

## Making a bulletin

The input is a survey. It gives each district's normal rainfall, and what each of four or more offices
measured, in millimeters to one decimal place. This one is examples/four-offices.json:

    {
      "normal_mm": {
        "Highveld": 90,
        "Riverbend": 120,
        "Saltpan": 40,
        "Thornbush": 55,
        "Coastal": 140,
        "Far Ridge": 70
      },
      "offices": {
        "North": { "Highveld": 31.5, "Riverbend": 102 },
        "East": { "Riverbend": 96, "Saltpan": 6.2 },
        "South": { "Saltpan": 7, "Thornbush": 36, "Coastal": 151 },
        "West": { "Highveld": 35, "Far Ridge": 12.4 }
      }
    }

Build the program, and run it with West silent:

    stet build
    tmp/main examples/four-offices.json --silent West

prints

    Agreed reports (3 of 4)
      North  Highveld 31.5 mm, Riverbend 102.0 mm
      East   Riverbend 96.0 mm, Saltpan 6.2 mm
      South  Saltpan 7.0 mm, Thornbush 36.0 mm, Coastal 151.0 mm

    Reports left out
      West

    District warnings
      Highveld   warning    31.5 mm, 35% of normal, from North
      Saltpan    emergency  6.2 mm, 15% of normal, from East
      Thornbush  watch      36.0 mm, 65% of normal, from South

    Normal rainfall
      Riverbend  normal  96.0 mm, 80% of normal, from East

    Unconfirmed areas
      Coastal  unconfirmed  151.0 mm, 107% of normal, from South (1 of the 2 figures needed)

    Uncovered areas
      Far Ridge  unknown  no agreed figure from West

    Simulation (seed 1)
      All 3 honest offices agreed. 372 messages were sent.
      West was silent.

A district's level comes from its driest agreed figure: below 75% of normal is a watch, below 50% a
warning, and below 25% an emergency. One such figure is enough. A district with none that dry is
normal only if at least f + 1 included reports have a figure for it, where f comes from the number
of offices in the input. With fewer it's unconfirmed, and with no agreed figure it's unknown.

| Option | What it does |
|-|-|
| `--silent OFFICE` | The office sends nothing. |
| `--conflicting OFFICE` | It tells half of the honest offices false figures and opposite votes. |
| `--erratic OFFICE` | It drops, repeats, changes and invents messages. |
| `--slow OFFICE` | It's honest, but its messages are very late. This doesn't count as a fault. |
| `--seed N` | Decides the delays, the coin and the lies. The same seed gives the same run. |
| `--trace` | First prints each message, with the tick at which it arrives. |
| `--save FILE` | Writes a record of the levels in force. |
| `--last FILE` | Follows on from an earlier month's record, which may be the `--save` file. |
| `--lift DISTRICT` | Lets go of a dry level that would be kept from that record. |
| `--brief` | Prints a short notice in place of the bulletin and its "Simulation" section. |

The first four options and `--lift` can be repeated, and of several seeds the last counts. Bad input,
more than f faulty offices or a record that can't be followed or saved makes the program exit with 2.

## Going from month to month

A survey may give `"month": "2026-12"`, which heads the bulletin, and which `--save` and `--last`
need. Each month saves a record of the levels in force, and the next month follows on from it. The
first has nothing to follow:

    tmp/main examples/2026-11.json --save record.json --brief

prints

    Drought notice for 2026-11
    Emergency: Saltpan, Far Ridge.
    Warning: Highveld.
    Watch: Thornbush.
    Rainfall unconfirmed: Coastal.
    Rainfall was normal everywhere else.

**To get both a notice and a bulletin for one month, make the notice first, with no `--save`.** A
month that's saved in place can't be run again, since the record that it followed is gone.

    tmp/main examples/2026-12.json --silent West --last record.json --brief

prints

    Drought notice for 2026-12
    Emergency: Far Ridge (kept in force).
    Warning: Highveld (kept in force), Saltpan.
    Watch: Riverbend, Thornbush.
    Rainfall unconfirmed: Coastal.
    Rainfall unknown: Far Ridge.

Then make the bulletin and save the record. Keep the other options the same, so that the offices agree
on the same reports.

    tmp/main examples/2026-12.json --silent West --last record.json --save record.json

A bulletin's usual six sections show this month's figures alone, and `--last` adds two more:

    Warnings kept in force
      Highveld   warning    since 2026-11 (1 of the 2 figures needed to ease it)
      Far Ridge  emergency  since 2026-11 (0 of the 2 figures needed to ease it)

    Changes since 2026-11
      Riverbend  raised  normal to watch
      Saltpan    eased   emergency to warning

### The record

The level in force is this month's own, except that a recorded dry level (emergency, warning or
watch) is kept for as long as this month's is milder and has fewer than f + 1 agreed figures. A change
is "raised" or "eased", "lifted" if it took `--lift`, or "changed" if neither level is dry.

A record is JSON, with each district's level in force and the month that it began. It can be written
by hand, in any order. A district that it lacks counts as having been unknown.

    {"month": "2026-12", "districts": {"Far Ridge": {"level": "emergency", "since": "2026-11"}}}

Months may be skipped, but a dry level that began in one of them isn't in the record to be kept. So a
run that skips any and succeeds ends with a line on standard error, with or without `--brief`:

    bulletin: months were skipped: the record is for 2026-11, and the survey for 2027-01

`--save` replaces an ordinary file only if it's empty, or holds byte for byte what this run read by
`--last`. So you can save in place, or follow an exact copy. To replace any other file, even this same
month's record, remove it first.

### The notice

A notice names districts by their level in force, and its closing line stands for the normal ones. A
normal district is still named, after "Rainfall normal, but a report is missing", if an office that
measures it has its report left out. `--brief` works with every other option.

A name that contains a comma goes in double quotes, but names can still be misread. Two that differ
only in case sound the same on the radio, and one may have quotes or "(kept in force)" in it. So choose
names that can't be confused. NOTES.md has the finer rules for names, records and notices.

## What's proved

These are the rules that matter most:
- **Honest offices agree.** Those that finish include the same versions of the same reports, whenever
  each finishes. They include at least n - f, and so at least three. If an honest office's report is
  included, it has the figures that the office filed.
- **No report never means normal.** A district that no included report has a figure for is among the
  uncovered areas, marked unknown, and no other is.
- **One dry figure is enough.** A district with an agreed figure below 75% is among the warnings, with
  the level of its driest, however few offices measure it.
- **Liars alone can't make a district normal.** A bulletin or a notice's closing line calls it so only
  if an honest office really measured 75% or more there. The closing line never stands for a district
  that any honest office measured below 75% this month, whether or not its report was included.
- **Liars alone can't ease a warning.** A district that's dry in the last record is never dropped from
  the new one. Its level gets milder only if it's lifted, or an honest office really measured the new
  level or better there this month.

The proofs hold for any number of offices from four up with at most f faulty, whatever the faulty ones
say, and however messages are delayed, reordered, repeated or lost. They assume that nobody can forge
an honest office's message. They cover how the bulletin's rows, the notice's lines and the new record
are worked out. It's only tested that the command gives those steps the right reports, last record and
lifts, prints each row and line under the right title, and really saves the record.

These finer rules are proved too:
- **Votes.** No honest office votes against a report until n - f reports have won their votes, and a
  report that has won is included by every office that finishes. An office that knows how a vote ended
  doesn't go on to another round of it.
- **Finishing.** Once every message between honest offices has arrived, they have all finished, so
  nobody waits for a faulty office. An unlucky coin can still prolong a vote for any number of rounds.
  But before any honest office acts on a round's flip, yes or no has already lost its chance to win that
  round. If the flip shows the other, the vote is over by the next round whose coin shows the same
  side, provided that every honest office has begun the vote and their messages arrive.
- **Rows.** Each office files the input's figures, and has one row, among the agreed reports if it's
  included and otherwise those left out. Each district has one row for this month, with its name and
  its level, in the input's order. It's judged by exactly the agreed figures under its name. If it has
  some and none is dry, it's normal if f + 1 or more offices gave them, and otherwise unconfirmed.
- **Following a record.** A well-formed record passes its checks exactly when its month is before the
  input's, the input has all of its dry districts, and each lift names one of those. Unless it's lifted,
  a dry level is kept exactly when this month's is milder and has fewer than f + 1 agreed figures.
- **Levels in force.** A district's is never milder than this month's own, and is normal only if that
  is. Every dry one has a row, as a warning or as kept. The changes name exactly the districts whose
  level in force has changed, in the input's order. The new record's JSON has every district's level
  and "since", which carries over while the level stays the same, and otherwise is this month.
- **Notices.** A district with a dry level in force is on that level's line and no other dry level's,
  with "(kept in force)" exactly if the level is kept. One with no agreed figure is on the unknown
  line, and one whose level in force is unconfirmed is on that line. A district is on the "report is
  missing" line exactly if it's normal and an office that measures it is left out. Exactly the other
  normal ones go unnamed, and there's a closing line exactly if one does. A name is quoted exactly if
  it has a comma.
- **Saving.** The command writes no file until its checks have passed. It saves over an ordinary file
  only if it found that empty, or with the very bytes that it read as the last record, and it has the
  library replace the file only if it's still the same. Any save comes before the bulletin or notice,
  and neither is made if the save reports a failure.

Two more rules are checked on every run. No message is delivered in an honest office's name unless
that office sent it. No bulletin or notice is printed unless every honest office finished, all with the
same reports, which covers a simulator that lost a message that an office needed.

## What's only tested

- The votes do run out. That takes a fair coin, and a network that doesn't use the seed to predict it.
  Tests play random lies from any f offices against seven hostile schedules. One of those does predict
  the coin, and tries to keep a vote split for its first five rounds.
- The command checks the `--last` record, and makes the bulletin, the notice and the new record from
  that record, the `--lift` options and exactly the agreed reports.
- Every row and line is printed, in order and under the right heading and title, and a notice has the
  right closing line. Drawn years of bulletins, notices and records are compared with a plain model's.
- The details in a row are right: its figures, percentage, counts, source and "since", and all that a
  change says after the district's name, such as "eased" and "emergency to warning".
- `--brief` leaves the messages, the refusals and the saved record the same.
- Malformed inputs and records are refused, and others are accepted. The options, the trace, the
  "Simulation" section and the line about skipped months work as described.
- `--save` writes the record or else reports a failure, never writes onto the input, and does accept
  an empty file or the followed record.
- A kill, a power cut or a failing disk leaves the old record or the new one, whole. Of two runs at
  once on one record, neither writes over the other's levels unseen.
- The simulated network, faults and coin work as described, and the first delays and lies don't
  predict the flips.

A run of the command says little about the coin, since with the example, about one seed in 100 or
fewer splits a round. So tests also run its faults behind the hostile schedules, and keep six seeds
in which the coin decides the bulletin, such as `--seed 54`.

## Limits

- Agreement doesn't make figures true: a liar's report may be included, in the same false version
  everywhere. It can raise a false alarm, or leave a dry district unconfirmed if no other included
  report shows the drought. The figure in any row may be the liar's.
- An honest office whose report was left out may still have measured a drought in a district that the
  bulletin and the record have as normal or eased. The notice names such a district.
- A false alarm is kept in force like any other. Where fewer than f + 1 offices measure a district,
  only `--lift` can ease it.
- `--save` to a new or empty file, without `--last`, starts from nothing.
- `--save` looks at its file once more just before it replaces it. What another program writes there
  in that last instant may be lost, though two runs of this one take turns.
- Output that's redirected to the `--save` file is lost, and the run still exits with 0. The file
  ends up with just the new record.
- The record is saved before the bulletin is printed. A run that's cut short in between, or whose disk
  fails at the very end of the save, leaves the new record and no bulletin. Running that month again
  takes the old record, so keep a copy, or save each month to a file of its own. To save that month
  again, first remove its new record.
- The network mustn't know the coin. One that worked it out from the seed could, with one faulty
  office, keep a vote going for as long as it liked, though offices would never disagree.
- An office doesn't withstand a flood. It keeps all that it hears, so a million junk votes cost it
  about 200 MB. On a real network, senders would have to be rate limited.
- Messages grow with the cube of the number of offices. 100 offices send about 10 million, which
  takes some 15 to 20 seconds and 150 MB.

## Where things are

| In src/ | What it has |
|-|-|
| main, options, invalid | The command's steps, its options, and the reason for a refusal |
| survey, names | The input file, and the names that it may use |
| level, district | The levels, and which one a district's agreed figures give it |
| edition, record | The levels in force, and their saved form |
| handover, destination | Following and saving a record, and the file that it's saved to |
| bulletin, notice, transcript | What's printed, including the trace and the "Simulation" section |
| office, broadcast, vote, subset | The rules that an office follows |
| group, message, inbox, outbox, coin | What those rules work with |
| region, network, faults, casting, simulation | The offices together, on the simulated network |
| warrant, duty, history | What an office may say, what it must, and the region's invariant |
| agreement | The proofs that offices agree |
| progress, rounds, luck | The proofs that they can't get stuck |
| evidence, trust | What the figures show, and the proofs that liars alone can't bring good news |
| command.tests | The inputs and the simulated machine that all tests of the command share |
| model.tests, drawn.tests | A plain model of what's printed, and drawn surveys, lies and years |
| helpers.tests, schedule.tests | Sample reports and hostile schedules, for tests of the offices |

Each subject's tests are in the .tests file beside its module, and test/run.sh tries the built program
on a large region.
