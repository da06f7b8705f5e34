# Reviews

The owner has settled all nine questions below. The program has changed for 1, 3, 5, 6 and 7, as
README.md now describes, and stays as it was for the others.

## 2027-01-08, at bcfa9cf: no bug found

Tried on the built program:
- 9,000 drawn months, in chains of six, against a model written for this review. They had 4 to 10
  offices, every kind of fault, lifts, and figures at each threshold. The district rows, notices and
  records all matched, and `--brief` changed no trace or record.
- Odd figures, months and names, repeated keys, malformed records, and files cut short at every byte.
- Saving through links, to devices and missing folders, and onto the input by other names. Reading
  from pipes. 100 pairs of runs at once on one record, and 55 runs killed part way.
- Size: 200,000 districts took under 1 s, and 100 offices 15 s and 140 MB, or 21 s with 33 erratic.
  50 offices that each measure 3,000 districts took 5 s and 550 MB.

### For the owner to decide

The program does these as README.md or NOTES.md says, but each could hurt a user. The worst is first.
"November's record" is from `tmp/main examples/2026-11.json --save record.json`.

1. **Forgetting `--last` loses an emergency, with no warning.** With November's record in place, run
   `examples/2026-12.json --silent West --save record.json`. It exits with 0, and Far Ridge goes from
   emergency to unknown in the only record. `--save` also replaces a later month's record, even with
   `--last`, and another month's input file. Should it refuse a file that it didn't follow on from?
2. **A month that's saved in place can't be printed again, so it gets a bulletin or a notice but not
   both.** After the README's `examples/2026-12.json --silent West --last record.json --save
   record.json`, asking for that month's notice is refused: "the record's month, 2026-12, isn't before
   the survey's". Dropping `--last` gives a notice without Far Ridge's emergency. If the first run's
   output fails, as on a full disk, there's neither. It takes a copy of the old record. Is that enough?
3. **A notice can say "Rainfall was normal everywhere." when an honest office measured 5%.** Run this
   with `--brief --slow C`:

       {"month": "2026-12", "normal_mm": {"D": 100},
        "offices": {"A": {"D": 80}, "B": {"D": 80}, "C": {"D": 5}, "E": {}}}

   C's report is left out for being late, and a recorded emergency for D would end. With no office
   slow or faulty, it happens in 25 of the first 3,000 seeds, such as 54. The bulletin lists C as left
   out. Should the notice say that a report is missing?
4. **A liar's false alarm reaches the radio with no source, and stays.** Run `examples/2026-11.json
   --conflicting South --seed 3 --brief --save record.json`. Coastal, really at 107%, is an emergency.
   In December, with every office honest and Coastal at 98%, it's still "Emergency: Coastal (kept in
   force)". Only South measures it, so only `--lift` can ever end that. Should the output say so?
5. **A comma in a name makes a notice name the wrong district.** With "Highveld, East" at 5% and
   "Highveld" normal, the notice says "Emergency: Highveld, East." Should such a name be refused, or
   set apart?

### What's called proved

In a scratch copy, all 182 claims were still proved with these five slips made together. README.md
is corrected to say plainly that these jobs are only tested.
- The uncovered districts' rows are printed under "Normal rainfall", and the other way round.
- A change's row has its old and new levels swapped.
- The `--last` record is read, and then neither checked nor followed.
- The notice is made without the last record, so that it has no kept levels.
- A save that fails is taken to have worked.

## 2027-01-08, at 8850029: no bug found in a second review

Tried on the built program, where the first review didn't look:
- 10,000 drawn runs with `--trace`, 48 million messages in all, replayed by a checker written for this
  review. They had 4 to 13 offices, mixed faults, any number slow, and seeds of either sign. Each honest
  message had the backing that it needs and reached every office once, and no honest office voted
  against a report too early. The agreed reports and the "Simulation" section matched the trace. No
  vote went past round 17. The checker didn't know the coin's side.
- Repeated and empty options, the largest and smallest seeds, and values that start with a dash.
- Figures with exponents, and the largest figure. Names in other scripts, names that are the record's
  keys, and accents or spaces that change between months. JSON nested a million deep, an input given
  twice over, a record as the input and the reverse, and the program piped into itself.
- A record deleted during a run, a link turned to the input during a run, a save over the file size
  limit, a closed output, and a record with a second hard link, which goes on naming the old month.
- Size: 200,000 recorded dry districts with 30,000 lifts took 1 s. 100 offices took 14 s when all were
  slow, and 10 s with 33 conflicting and 34 slow.

### For the owner to decide

None of these breaks a stated rule, but each could hurt a user. The worst is first. The five above are
still open. These use two records:

    tmp/main examples/2026-11.json --save nov.json
    tmp/main examples/2026-12.json --last nov.json --save dec.json

6. **A second `--save` or `--last` silently cancels the first.** Copy nov.json to record.json, and try
   to keep a backup with `examples/2026-12.json --last record.json --save record.json --save
   backup.json`. It exits with 0, but record.json is still November's, so January goes wrong as in 7.
   Likewise `--last dec.json --last nov.json` follows only November, and a first `--last` needn't even
   exist. README.md says which options can be repeated. Should repeating any other be refused?
7. **A notice that follows a stale record drops a dry level, with no sign.** `examples/2027-01.json
   --silent North --brief --last dec.json` has "Riverbend (kept in force)" as a watch. With `--last
   nov.json`, Riverbend is only unconfirmed, and Highveld is back at the warning that December eased.
   Months may be skipped, and a file for each month, as README.md suggests, makes this slip easy. A
   bulletin shows "Changes since 2026-11", but a notice doesn't give the record's month. Should a
   skipped month be mentioned on standard error?
8. **Two districts whose names differ only in case sound the same on the radio.** With `--brief`, this
   gives "Emergency: Far ridge." and "Rainfall was normal everywhere else.", which covers Far Ridge.
   Should such a pair be refused, as one that differs only in spacing is?

       {"normal_mm": {"Far Ridge": 100, "Far ridge": 100}, "offices":
        {"A": {"Far Ridge": 90}, "B": {"Far Ridge": 90}, "C": {"Far ridge": 5}, "E": {}}}

9. **Output that's sent to the `--save` file is lost, with exit 0.** With record.json a copy of
   nov.json, `examples/2026-12.json --last record.json --save record.json --brief >> record.json`
   leaves December's record and no notice, which can't be printed again, as in 2. Should it be refused?
