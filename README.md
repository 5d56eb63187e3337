# Water shutoff room notices

`shutoff` plans plumbing repairs in a hotel whose guests are home at all hours. It reads the handwritten
tags on the valves, such as 201-218 or 3A-3F, against the real room list. For each repair, it picks the
working valve that leaves the fewest rooms dry, and writes a notice for each guest who loses water. It can
also give the work days and times that fit the plumber's shifts, and that avoid the hours when a guest
was promised water.

It has three commands:

- `map` shows which valves feed which, and what's wrong with their tags.
- `plan` groups the repairs into rounds, and prints those and the notices. Each round closes one valve,
  which is opened again before the next.
- `schedule` does what `plan` does, with days and times.

The choice of valves, who gets a notice and the keeping of promises are [proved](#whats-proved). Reading
the files and printing the reports are [only tested](#whats-only-tested). Nothing can check that a tag
matches the real pipes, so read the [limits](#limits) before you rely on a plan.

## An example
Rooms are put in corridor order, which is the order of glibc's `strverscmp`. So the program needs Linux with
glibc, and a C compiler to build. This builds it as tmp/main, and goes to the example's folder:

    stet build
    cd sample/small

If you move the program, keep the folder main.foreign beside it. That has the C code, which runs in a
sandbox.

The example has four files. rooms.csv lists the real rooms, and the guest in 101 is promised water until
09:30:

    room,occupied,needs water
    101,yes,08:00-09:30
    102,no,
    103,yes,
    201,yes,
    202,yes,

valves.csv has each valve's tag, and the minutes that its pipes take to refill:

    valve,rooms,stuck,refill
    Main,101-202,no,30
    Floor 1,101-103,no,15
    Bath 102,102,yes,
    Floor 2,201-202,no,

repairs.csv has the work to be done:

    repair,rooms,minutes
    Running toilet,102,30
    Dripping tap,103,20

shifts.csv says when the plumber is there:

    date,hours
    2027-01-11,08:00-12:00

Bath 102 is stuck, so both repairs need Floor 1, and they share a round. Room 102 is vacant, so it gets no
notice:

    $ ../../tmp/main plan rooms.csv valves.csv repairs.csv
    Work rounds
      Round 1: close Floor 1
        Water off: 101 to 103 (3 rooms)
        Repair in 102: Running toilet
        Repair in 103: Dripping tap

    Notices
      Room 101: Your water will be off for repairs during round 1.
      Room 103: Your water will be off for repairs during round 1.

In the schedule, the round waits for the promise to end, and the notices include the refill:

    $ ../../tmp/main schedule rooms.csv valves.csv repairs.csv shifts.csv
    Work rounds
      Round 1: close Floor 1
        When: Mon 2027-01-11 09:30 to 10:20
        Refill: Mon 2027-01-11 10:20 to 10:35
        Water off: 101 to 103 (3 rooms)
        Repair in 102: Running toilet
        Repair in 103: Dripping tap

    Timetable
      Mon 2027-01-11 09:30 to 10:20: round 1, close Floor 1

    Notices
      Room 101: Your water will be off for repairs on Mon 2027-01-11 09:30 to 10:35.
      Room 103: Your water will be off for repairs on Mon 2027-01-11 09:30 to 10:35.

The files directly in sample/ describe a larger hotel, with some bad tags on purpose. Run `map` on its
rooms.csv and valves.csv to see how those are reported.

The exit code is 1 if `map` finds a problem or `plan` or `schedule` leaves a repair unplanned, and the
report is still complete. It's 2 for bad input, 3 if output was lost, and otherwise 0.

## The files
The files are CSV in UTF-8, with a header. Other columns and blank rows are ignored.

| File | Columns |
|-|-|
| Rooms | `room`, and `occupied`, which is yes or no |
| Valves | `valve`, `rooms` as the tag has them, and `stuck`, which is yes or no |
| Repairs | `repair`, which says what's to be done, and the `rooms` that have to be dry for it |

Don't use ditto marks. CSV reads two of them as the quotes around one cell, which would hide the rows
between them. So a cell that holds a line break is refused if it begins with a line break or a comma,
spaces aside. That goes for every file, and for ignored columns too. The message gives the line where the
row starts. A note of several lines that begins with a word is accepted.

## Tags and their problems
A `rooms` cell lists rooms and ranges, as in `101; 201-218` or `"101, 201-218"`. A range covers each
real room that sorts between its ends, so 1-12 covers 3A, and 201-218 doesn't cover 218A.

All three commands list the tags' problems. A valve whose rooms are in doubt isn't trusted, so repairs use
one further upstream. A repair whose rooms are in doubt isn't planned.

| Problem | Example | In doubt? |
|-|-|-|
| Two valves overlap without nesting | 101-103 and 103-104 | Yes, both |
| An end, or a single room, isn't a real room | 209-219, when the last is 218 | Yes |
| Zero padding decides whether a room is covered | 1-12, when one room is 03, or 05-12, when one is 3A | Yes |
| Zero padding leaves out only unpadded rooms that are unlike the ends | 01-09, when one room is 3A | No |
| Zero padding is inconsistent, but changes nothing | 01-12, when the rooms are 01, 02, 3 and 12 | No |
| A range is backwards, covers nothing, or has two readings | 218-201 | Yes |

Any end that isn't a room leaves its tag in doubt. Find out where the valve's pipe really ends, and put
that room in the file, as in 209-218. Do the same for a repair. If the end also isn't written like the
nearest room in the range, as in 201-2018 or 3A-3f, a second flag says that it may be a slip.

The rooms of a tag that's in doubt still count for overlaps. 218-209 has those of 209-218, but a
backwards range with a missing end, such as 201-18, has none.

The problems end with the rooms that no tag covers, as in "No tag covers 2O3", since a guest there would
never get a notice. Look for a mistyped room or a missing valve. Vacant rooms are listed too, and a
stuck or untrusted valve's rooms count as covered.

A round repeats the flags that leave no doubt, so heed each "Check the tag" before opening a pipe.

A list of rooms shortens three or more neighbors, as in "08 to 12". A run breaks where the names change
their pattern or their zero padding, as in "1 to 3, 3A, 4" or "01, 03, 2".

## Days and times
`schedule` also reads these columns, which `map` and `plan` ignore.

| File | Columns |
|-|-|
| Rooms | `needs water`: spans when the guest is promised water, every day. It may be blank or absent |
| Valves | `refill`: the minutes that its rooms stay dry after its round, from 0 to 1440, in digits alone. Blank or absent means 0 |
| Repairs | `minutes`, a whole number from 1 to 1440 |
| Shifts | `date`, from 2000 to 2099, as in 2027-01-11, and the plumber's `hours`: spans that start then |

A cell lists spans as a tag lists ranges, as in `8:00-12:30; 22:00-04:00`. Times run from 00:00 to
23:59. An end that's earlier than its start is on the next day, and equal ends are refused. Shifts may
come in any order, and those that touch or overlap count as one. A vacant room's spans have to be
valid, but restrict nothing.

The clock has 24 hours, so 7:00 is always morning, and 7 in the evening is 19:00. A time whose hour is a
single digit from 1 to 6 could be night or afternoon, so it's refused, even for a vacant room. In place
of 5:00, write 05:00 or 17:00.

A round lasts the sum of its repairs' minutes, and is never split. The longest is placed first, with
ties in `plan`'s order. Each takes the earliest start at which it's within a shift, overlaps no round
that's been placed, and takes no promised water, even during its refill. It may touch a round or a
promise.

Only the closed valve's own refill counts. The plumber doesn't wait for it, so the next round may start
at once, and it may run past the end of a shift. A round's length, its "When" and the timetable are
the plumber's working time. A refill that isn't 0 has its own line.

Notices include refills, and a room's times that touch or overlap are joined.

A round that fits nowhere gets no number and causes no notice, so the others' numbers may differ from
`plan`'s. Its repairs go under "Not planned". If it would have fitted but for promises, "Water is
needed in" lists all of its occupied rooms that have one.

If the rooms file has no `needs water` column, or the valves file no `refill`, and it has other headings
that `schedule` ignores, one of them may be mistyped. So a line on standard error names them:

    shutoff: warning: valves.csv: there's no column named refill; ignoring "refil mins"

Blank headings don't count, and the report and the exit code are the same. Adding the column, even
blank, ends the warning.

## Limits
- Write a riser or a wing as a list, as in `101; 201; 301`. A range covers every room that sorts between
  its ends, so 101-301 covers 202 as well. Nothing is flagged, and that valve may be closed for a repair
  in 202, which sends the plumber to a live pipe.
- Write both ends of a range in full. If the rooms are 2-1, 2-2, 2-5, 3-1, 3-2, 5 and 6, then 2-1-5 isn't
  short for 2-1-2-5. It runs from 2-1 to 5, with no flag, and may be closed for a repair in 3-1, whose
  pipe is still live.
- Use semicolons in lists that you type by hand. A comma without quotes ends its cell, so the rest of the
  list moves to the next column. If the row then has as many cells as the header, and that column is
  ignored, a promise or a room is dropped with no warning. Under `room,occupied,needs water,notes`, the
  row `101,yes,7:00-7:30, 8:00-9:00` loses its second span, so a round may be booked at 08:00. Under
  `valve,stuck,rooms,notes`, the row `East,no,101, 201` loses 201.
- 201-218 leaves out 218A, and nothing is flagged if another tag covers it. Write 201-218A if you mean
  it.
- 01-09 leaves out 3A. A flag says so, but the valve is still trusted, and 3A gets no notice for it.
- A wide tag hides a mistyped room. If 203 is typed 2O3, with a letter O, and the main is tagged 1-204,
  then a tag covers 2O3 and nothing is flagged. But 201-204 leaves it out, so when that valve is closed,
  the guest gets no notice and may lose promised water.
- A flagged tag can put a good valve out of use. 3A-F is taken to run from 3A to the last numbered room,
  so it may be said to overlap 2A-3F, and then neither is trusted.
- A flagged tag that covers nothing can hide an overlap. If 209-218 is written 209-18, a valve tagged
  201-210 is still trusted. A tag with two readings does the same, as 4-5 does if 4, 5 and 4-5 are all
  rooms.
- Valves with the same rooms are taken to be on one pipe, so a plan closes just one of them. Separate
  hot and cold lines each need their own valve file and plan.
- Refills play no part in choosing a valve, even in a tie. So a valve with a slow refill can keep a
  repair out of the schedule, though another with the same rooms would have let it fit.
- A repair closes one valve. If no single valve shuts off all of its rooms, it isn't planned.
- A ditto mark with words after it in its cell, as in `" as above`, looks like the start of a note, so
  it's accepted. If a later cell ends with a quote, the rows between them are taken for part of that note.
- Promises are read from one column alone. Those under a blank heading, or in a second column such as
  `needs water 2`, are ignored with no warning.
- Today's date isn't checked, so a past date in the shifts file gets work. Remove old shifts, and check
  that each date has the right year.
- Clock changes are ignored, so every day has 24 hours.
- Occupancy is the same on every date.
- A round that's been placed never moves, though another order of placing might fit more.

## What's proved
The proofs are about runs that finish. They don't rule out a crash.

Below, a room loses water when the closed valve's tag covers it. If a tag leaves out a room that's
really on its pipe, as 201-218 leaves out 218A, that guest gets no notice, and may lose promised water.

### Ranges
These assume that the C code's answers all agree with one order of names. That they do, and that it's
`strverscmp`'s order, is only tested.

- Sorting the room list loses no room, repeats none, and keeps each one's occupancy and promises.
- A tag covers exactly the real rooms between the ends of its ranges, even if two real ends are
  written backwards. A backwards range is flagged, and covers nothing if an end is missing. The
  exception is a range that can be read in two ways with all its ends real, which is flagged as having
  two readings.
- Each end that isn't a room is flagged, and leaves its tag in doubt.
- If the padding of any two names clashes, among a range's ends and the rooms that it covers, the
  range is flagged for its padding or for having two readings.
- A range that covers a room only because of zero padding is in doubt.
- If a range with two different ends leaves a room out only because of zero padding, it's in doubt or
  a flag names that room.
- If just one reading of a range has real rooms at both ends, that's the one that's used.

Cutting a tag at its commas and dashes, dropping a name's zeros, and deciding whether two names'
paddings clash are only tested. So are the choice of a reading when an end is missing, the other flags
in the table of problems, and that a good tag gets no flag.

### Plans
These take the rooms and flags of each valve and repair as given. That they're the ones from its own
row of the file is only tested. So is which flags mean doubt, apart from those named here.

- No valve that's flagged for a missing end or for running backwards is closed, and no such repair is
  planned.
- A repair's valve isn't stuck, is trusted, and covers all of the repair's rooms. No other such valve
  affects fewer rooms, or would spare a room that this one shuts off. A tie goes to the valve with the
  fewest flags, and then to the first listed.
- Exactly the pairs of valves that overlap without nesting are found, and neither is ever chosen.
- Exactly the rooms that no tag covers are found. A map counts as having problems exactly when there's
  such a room, such a pair or a flag.
- Repairs that need the same valve share one round, and no two rounds shut off the same rooms. A
  repair is left unplanned only if its rooms are in doubt or no such valve exists. Each repair is
  listed once, in a round or as unplanned.
- Rounds go by the first room that loses water, and then the smaller goes first.
- Exactly the occupied rooms that lose water get a notice. Each gets one, in corridor order, with
  exactly the rounds that affect it, once each and in order.
- A valve's feeder is the smallest trusted valve that covers its rooms and more.

### Schedules
These start from the plan's rounds, and from the shifts, promises, refills and repairs' lengths as
numbers of minutes. Reading those, and writing minutes as days and times, are only tested.

- Every round that gets a time lies within the plumber's shifts, lasts exactly as long as its repairs
  need, and overlaps no other.
- A round's refill is that of the valve that it closes.
- No occupied room is without water in a minute when it was promised water, on any date, refills
  included.
- Exactly the occupied rooms that lose water get a notice, one each and in corridor order. It gives
  exactly the minutes when that room has no water, refills included, in time order, with times that
  touch or overlap joined.
- Each of the plan's rounds either gets a time or is recorded as fitting nowhere.

Two more rules are proved only for the search that picks the times:

- A round takes the earliest free start that keeps its promises, if there is one. If there's none,
  promises are blamed exactly when there was a free time long enough for the work.
- A refill takes none of the plumber's time. Nothing delays a round or keeps it out but the shifts,
  other rounds' working time and its own promises.

That the search is given all of the shifts and no extra promise or refill, and that its answers reach
the timetable, are only tested. So the proofs alone don't rule out a round that starts later than it
could, or that's left unplanned though it would fit.

That the longest round goes first, when "Water is needed in" appears and which rooms it lists, and that
the rounds stay in corridor order are only tested too.

## What's only tested
Besides what's named above, reading the files, the warning on headings, all of the printing and the exit
codes are only tested. The tests include the example on this page, and these wider checks:

- All that `map` and `plan` print, and their exit codes, are compared with a separate, slow model on
  generated hotels of up to seven rooms, named like 9, 09, 3A, B-9 or 2-10 (src/model.tests). Their
  padding is even, so a round's "Check the tag" and "Check the rooms" are tested by examples.
- All that `schedule` prints, and its exit code, is compared with a model that goes minute by minute, on
  those hotels with refills and three days of shifts (src/schedule_model.tests).
- A range's rooms, missing ends, padding flag and doubt are compared with a second model, on hotels
  that mix letters, dashes and zeros (src/range_model.tests). It has its own statement of
  `strverscmp`'s order, which is also compared with the C code's on short names.
- Wherever ditto marks are typed in a file of three rows and two columns, each row is read or the file
  is refused.
- Every time of day, with an hour of one digit or two, is read as its one meaning or refused with both.
- In small hotels, a tag means the same whether the rooms are named like 2-1 or like 2.1.
- In small hotels of mixed padding, a shortened list reads as exactly its rooms.
- A hotel with 10,000 rooms, 11,000 valves and 10,000 repairs takes about 0.2 s, even to schedule with
  a year of shifts. With two shifts on every date of the century, and promises that rule them all out,
  it takes about 7 s.
- A slipped tag such as 101-A or 3A-F runs on to the last numbered room. If every tag has the slip, time
  and memory grow with the number of valves times the number of rooms. These were measured with a repair
  in every room, and test/slipped.sh allows the larger of each pair 10 s:

  | Rooms | Tags | `map` | `plan` | `schedule` | Memory |
  |-|-|-|-|-|-|
  | 2,000, from 101A to 2050B | 2,000, like 101-A | 1.2 s | 1.2 s | 1.2 s | 30 MB |
  | 3,000, from 101A to 3050B | 3,000, like 101-A | 2.0 s | 2.0 s | 2.0 s | 60 MB |
  | 4,800, from 1A to 800F | 800, like 3A-F | 0.6 s | 0.5 s | 0.5 s | 35 MB |
  | 9,996, from 1A to 1666F | 1,666, like 3A-F | 1.4 s | 1.5 s | 1.6 s | 110 MB |

That no name with a zero byte reaches C is checked at run time, on every call.

## The code
To check a change, run `stet prove --thorough` and then `stet test --thorough --scripts`. NOTES.md has the
rules that must always hold.

| Job | Modules in src/ |
|-|-|
| Running a command | main |
| Reading the files | input, sheet, times, punctuation |
| Ordering and holding rooms | corridor, version_order, spelling, room_set, room_index, spans |
| Expanding a tag | ranges, range_ends, range_padding, flaws |
| Choosing valves and rounds | plumbing, overlaps, rounds |
| Giving the rounds times | timetable, diary, promises |
| Writing the results | notices, report |

A module's tests are beside it. Those that run a whole command are in src/end_to_end/, by subject, and
the scripts in test/ run the built program.
