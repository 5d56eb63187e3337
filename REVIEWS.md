# Reviews

## 2027-01-08, at e5d5532
**One bug was found.** It's about speed. No wrong answer was found.

### Bug: a large hotel takes minutes if its tags all have the same slip
**Input.** There are 3,000 rooms, from 101A to 3050B, each with its own valve. The tags are written
101-A, where the room list has 101A.

    echo room,occupied > rooms.csv
    echo valve,rooms,stuck > valves.csv
    for floor in $(seq 30); do for suite in $(seq -w 50); do for door in A B; do
      echo "$floor$suite$door,yes" >> rooms.csv
      echo "Bath $floor$suite$door,$floor$suite-$door,no" >> valves.csv
    done; done; done
    tmp/main map rooms.csv valves.csv

**The right answer** is the report that flags each tag, within seconds. Flagging such tags is the
program's job, and a first `map` is how staff would learn of the mismatch. The report is under 1 MB and
has no overlaps. With the tags written 101A, the same hotel takes 0.15 s, and README.md gives 0.2 s for
10,000 rooms.

**The program** printed nothing for 3 minutes, and then the report. `plan` took as long, with one repair.

| Floors | Rooms | Time for `map` |
|-|-|-|
| 5 | 500 | 1 s |
| 10 | 1,000 | 7 s |
| 20 | 2,000 | 46 s |
| 30 | 3,000 | 179 s |

Tags shortened like 3A-F are slow too. With 9,996 rooms from 1A to 1666F, and a valve for each six,
`map` took 195 s.

### What else was tried, on the built program
- 3,000 hotels of up to 40 rooms that mix paddings, letters and dotted names, against a separate model
  that calls glibc's `strverscmp`. Each tag's rooms and trust, the overlaps, the uncovered rooms, the
  valves chosen, the guests notified and `plan`'s exit code all agreed. Shuffling the rooms, and changing
  the dashes and separators, changed nothing.
- Closed standard streams, an empty environment, the program reached through a link or without
  main.foreign, 40 runs at once, a pipe that stalls, and its own report as input.
- Odd file names, a folder, the wrong file, files with only a header, rows or a header given twice, and
  an error's line number after blank rows and cells of several lines.
- Joiners, odd spaces and decomposed accents in names, and a round that lasts a week.

### For the owner to decide
These are besides the seven in the review below. None breaks a rule. The first four give no flag or
warning, and exit with 0.

1. **A tag for a riser or a wing can open a live pipe.** The rooms are 101, 102, 201, 202, 301 and 302,
   and a riser that feeds 101, 201 and 301 is tagged 101-301. It's closed for a repair in 202. Likewise
   1A-3A is closed for 2B, and 101E-103E for 102W. That's what a range means, but README.md's limits
   only warn of rooms that a tag leaves out, and don't say to write such a tag as a list.
2. **So can a shortened tag, where names have dashes.** The rooms are 2-1, 2-2, 2-5, 3-1, 3-2, 5 and 6,
   and Floor 2 is tagged 2-1-5, for 2-1 to 2-5. That's read as 2-1 to 5, so it's closed for a repair
   in 3-1.
3. **A comma without quotes can drop a promise or a room.** Under the header
   `room,occupied,needs water,notes`, the row `101,yes,6:00-7:00, 8:00-9:00` has its second span read as
   a note, and a round is booked at 08:00. Under `valve,stuck,rooms,notes`, the row `East,no,101, 201`
   loses 201, which gets no notice if a main covers it.
4. **An old shift gets the work.** If 2026-01-12 is left in the shifts file, or is typed for 2027-01-12,
   the round and its notices are dated then, though a shift on 2027-01-11 is free.
5. **A tag like 3A-F can put a good valve out of use.** It's flagged, but is taken to run from 3A to the
   last numbered room. With rooms 2A, 3A, 3B, 3F, 4A and 4B, it's said to overlap 2A-3F, which really
   holds it, so a repair in 2A isn't planned (exit code 1).

## 2027-01-08, at 180792e
**No bug was found.**

### What was tried, on the built program
- 4,000 generated schedules, against a separate minute-by-minute model. They had up to 20 rooms under
  seven namings, stuck, backwards and overlapping tags, overnight shifts and promises, and refills up to
  1440. The valves, times, refills, notices and exit codes all agreed.
- 2,000 hotels with odd names and tags, mixing zeros, dashes, spaces and other alphabets. Nothing
  panicked, and `schedule` kept `plan`'s rounds and guests. `strverscmp` gave one consistent order for
  all 3,905 names of up to five characters from `019A-`.
- The edges of `refill` and `date`, a leap day, a refill into 2100, and one refill inside another.
- A byte-order mark, CR and CR LF, bad quotes, Latin-1, empty files, a link and pipes.
- The warning, with 400 headings, with control characters, and with standard error full or closed.
- 10,000 rooms with thousands of ranges, nested up to 100 deep, took 2 s at most. 1,000 valves that
  each overlap hundreds of others took 8 s.

### For the owner to decide
None of these breaks a rule, and some were settled earlier, but each could hurt a guest. In each, the
exit code is 0 unless another is given.

1. **A room that a tag leaves out loses its promise as well as its notice.** The rooms are 201, 218,
   218A and 301, and 218A needs water 8:00-12:00. The tags are 201-301 and 201-218. A repair in 201 is
   booked for 08:00, with no flag. The limit was settled before there were promises. 01-09 does the same
   to 3A, with a flag.
2. **A wide tag hides a mistyped room.** The rooms are 1, 201, 202, 2O3 (with a letter O) and 204, and
   the tags are 1-204 and 201-204. The main covers 2O3, so `map` finds no problem. A repair in 201 gives
   that guest no notice, and ignores their promise.
3. **Ditto marks in a hand-typed file drop a room.** If the rows are `101,yes,"` and `102,yes,"`, the two
   marks make one quoted cell, in a column that's ignored. That's valid CSV, so 102 vanishes, and closing
   101-103 gives it no notice. Nothing says that a row was lost, unless a tag or a repair names 102.
4. **Promises can be ignored with no warning.** That happens if their column's heading is blank, or if
   they're in a second column, such as `needs water 2`. 8:00-9:00 there didn't stop a round at 08:00.
5. **Afternoon times on a 12-hour clock are read as night.** A promise of 1:00-5:00 allows a round at
   13:00, and a shift of 1:00-5:00 gets one at 01:00.
6. **A tag that covers nothing hides an overlap.** With East tagged 201-210 and West 209-18, for
   209-218, West is flagged, but East is closed for a repair in 209. A tag with two readings does the
   same, as 4-5 does beside 3-4.
7. **A slow refill can keep out a repair that another valve would allow.** Two valves have the same
   rooms, the first with a refill of 120 and the second with 0. One room needs water 9:00-7:00, and the
   shift starts at 8:00. A repair of 30 minutes isn't planned (exit code 1), though the second valve
   would fit. NOTES.md has this choice, but the ticket doesn't.
