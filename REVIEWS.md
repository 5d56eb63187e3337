# Reviews

## 2027-01-08, at 180792e
**No bug was found.**

### What was tried, on the built program
- 4,000 generated schedules, against a separate minute-by-minute model. They had up to 20 rooms under
  seven namings, stuck, backwards and overlapping tags, overnight shifts and promises, and refills up to
  1440. The valves, times, refills, notices and exit codes all agreed.
- 2,000 hotels with odd names and tags, mixing zeros, dashes, spaces and other alphabets. Nothing
  panicked, and `schedule` kept `plan`'s rounds and guests. `strverscmp` gave one consistent order for
  all 3,905 names of up to five characters from `019A-`.
- The edges of `refill` and `date`, a leap day, a refill into 2100, and one refill inside another.
- A byte-order mark, CR and CR LF, bad quotes, Latin-1, empty files, a link and pipes.
- The warning, with 400 headings, with control characters, and with standard error full or closed.
- 10,000 rooms with thousands of ranges, nested up to 100 deep, took 2 s at most. 1,000 valves that
  each overlap hundreds of others took 8 s.

### For the owner to decide
None of these breaks a rule, and some were settled earlier, but each could hurt a guest. In each, the
exit code is 0 unless another is given.

1. **A room that a tag leaves out loses its promise as well as its notice.** The rooms are 201, 218,
   218A and 301, and 218A needs water 8:00-12:00. The tags are 201-301 and 201-218. A repair in 201 is
   booked for 08:00, with no flag. The limit was settled before there were promises. 01-09 does the same
   to 3A, with a flag.
2. **A wide tag hides a mistyped room.** The rooms are 1, 201, 202, 2O3 (with a letter O) and 204, and
   the tags are 1-204 and 201-204. The main covers 2O3, so `map` finds no problem. A repair in 201 gives
   that guest no notice, and ignores their promise.
3. **Ditto marks in a hand-typed file drop a room.** If the rows are `101,yes,"` and `102,yes,"`, the two
   marks make one quoted cell, in a column that's ignored. That's valid CSV, so 102 vanishes, and closing
   101-103 gives it no notice. Nothing says that a row was lost, unless a tag or a repair names 102.
4. **Promises can be ignored with no warning.** That happens if their column's heading is blank, or if
   they're in a second column, such as `needs water 2`. 8:00-9:00 there didn't stop a round at 08:00.
5. **Afternoon times on a 12-hour clock are read as night.** A promise of 1:00-5:00 allows a round at
   13:00, and a shift of 1:00-5:00 gets one at 01:00.
6. **A tag that covers nothing hides an overlap.** With East tagged 201-210 and West 209-18, for
   209-218, West is flagged, but East is closed for a repair in 209. A tag with two readings does the
   same, as 4-5 does beside 3-4.
7. **A slow refill can keep out a repair that another valve would allow.** Two valves have the same
   rooms, the first with a refill of 120 and the second with 0. One room needs water 9:00-7:00, and the
   shift starts at 8:00. A repair of 30 minutes isn't planned (exit code 1), though the second valve
   would fit. NOTES.md has this choice, but the ticket doesn't.
