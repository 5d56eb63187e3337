# Water shutoff room notices

`shutoff` expands a hotel's handwritten valve tags, such as 201-218 or 3A-3F, into a plumbing map. It
picks the valve for each repair, and prints work rounds and guests' notices in corridor order, which
is the order of glibc's `strverscmp`. So it needs Linux with glibc, and a C compiler to build.

    stet build
    tmp/main map sample/rooms.csv sample/valves.csv
    tmp/main plan sample/rooms.csv sample/valves.csv sample/repairs.csv

Keep the folder main.foreign beside the program. It has the C code, which runs in a sandbox.

The sample has some bad tags on purpose. Part of its plan is:

    Round 4: close 2 West
      Water off: 209 to 218 (3 rooms)
      Check the tag: "209-219" names 219, which isn't a room
      Repair in 210: Running toilet

    Room 209: Your water will be off for repairs during rounds 3 and 4.

Each round closes one valve, which is opened again before the next round.

## The files
They're CSV in UTF-8, with a header. Other columns are ignored.

| File | Columns |
|-|-|
| Rooms | `room`, and `occupied`, which is yes or no |
| Valves | `valve`, `rooms` as the tag has them, and `stuck`, which is yes or no |
| Repairs | `repair`, which says what's to be done, and the `rooms` that have to be dry for it |

A `rooms` cell lists rooms and ranges, as in `101; 201-218` or `"101, 201-218"`. A range covers each
real room that sorts between its ends, so 1-12 covers 3A, and 201-218 doesn't cover 218A.

Both commands list the tags' problems. A valve whose rooms are in doubt isn't trusted, so repairs use
one further upstream. A repair whose rooms are in doubt isn't planned.

| Problem | Example | In doubt? |
|-|-|-|
| Two valves overlap without nesting | 101-103 and 103-104 | Yes, both |
| An end isn't a room | 209-219, when the last is 218 | No |
| … and isn't written like the nearest room in the range | 201-2018, or 3A-F | Yes |
| Zero padding is inconsistent | 01-12, when the rooms are 1 to 12 | No |
| … and decides whether a room is covered | 1-12, when one room is 03 | Yes |
| A range is backwards, covers nothing, or has two readings | 218-201 | Yes |

The exit code is 1 if `map` finds a problem or `plan` leaves a repair unplanned, and the report is
still complete. It's 2 for bad input, 3 if output was lost, and otherwise 0.

## What's proved
Given the rooms that each tag and repair expands to, and which of those are in doubt:

- A repair's valve isn't stuck, is trusted, and covers all of the repair's rooms. No other such valve
  affects fewer rooms, or would spare a room that this one shuts off.
- Exactly the pairs of valves that overlap without nesting are found, and neither is ever chosen.
- Repairs that need the same valve share one round. A repair is left unplanned only if its rooms are
  in doubt or no such valve exists, and otherwise it's in a round.
- Exactly the occupied rooms that lose water get a notice. Each gets one, in the room list's sorted
  order, with exactly the rounds that affect it.
- A valve's feeder is the smallest trusted valve that covers its rooms and more.

## What's only tested
Reading the files, the C code and its sorting, expanding and flagging ranges, which flags mean doubt,
ties between valves, the order of rounds, and all of the printing. Printed plans are compared with a
separate, slow model on generated hotels. A hotel with 10,000 rooms, 11,000 valves and 10,000 repairs
takes about 0.2 s.

Nothing can check that a tag matches the real pipes.
