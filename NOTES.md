# Notes

## Rules that must always hold
1. The plumber never opens a live pipe: a repair's valve isn't stuck, and shuts off every room of
   the repair.
2. No more rooms lose water than have to: no other valve that could be used affects fewer.
3. Every occupied room that loses water gets one notice, and no other room gets any. In a schedule, it
   gives exactly the minutes when that room has no water, refills included.
4. Valves whose ranges overlap without nesting are reported, and neither is ever used. A backwards range
   between two real rooms never hides an overlap.
5. No repair is forgotten: it's in one round, with all that need the same valve, or it's listed as
   not planned.
6. A range means the real rooms between its ends in strverscmp's order, and inconsistent zero padding is
   always flagged.
7. A name that isn't a room's is always flagged. A valve whose tag has one is never closed, and a repair
   that has one is never planned.
8. Rounds and notices come in corridor order.
9. Exactly the rooms that no tag covers are reported as such.
10. Every scheduled round lies within the plumber's shifts, lasts as long as its repairs need, and
    overlaps no other. A refill takes none of the plumber's time.
11. In a schedule, no occupied room is without water at a time when it was promised water, refills
    included.
12. A ditto mark that's alone in its cell never makes a room, valve, repair or shift vanish: each row is
    read, or the file is refused.
13. A time from 1:00 to 6:59 with a one-digit hour is never taken for night.

## Other rules

### Names and ranges
- A name that's exactly a room's means that room, even if another differs only in its padding. Capitals
  matter, so 3a isn't 3A.
- A missing end with a letter outside A to Z is flagged as a likely slip, unless the nearest room has
  the same letter.
- A range may be written with a hyphen, an en dash or an em dash. A room's name may have dashes, as in
  B-1-B-9, but no comma or semicolon.
- If no dash splits a range into two real rooms, its rooms come from the reading whose only cause for
  doubt is a missing end. If there are several, the first is used, with a flag. If there's none, a tag
  that's named like the real rooms, as 2-3 is like 2-1, is a missing room and covers nothing, unless it
  splits into two like names of which one is real.
- A backwards range is turned round by swapping its ends, so 5-4 means 4 to 5 even if there's a room
  4-5. Its flags quote it as it's written.
- Padding is compared within one range, among its ends and rooms, and only between names that have
  their numbers, letters and dashes in the same places. So 01 clashes with 3, but not with 3A or B1.
  The letters may be of any alphabet.

### Valves and rounds
- A stuck valve is stuck open. It stays in the map, feeds those below it, and makes one that it overlaps
  untrusted.
- Overlaps are judged on the real rooms that tags expand to. Neither of two valves with the same rooms is
  shown as feeding the other.
- Vacant rooms count among those that a valve affects.
- A round isn't merged into a larger one around it, so a guest may lose water more than once.
- A repair whose round fits nowhere has its padding flags under "Not planned", after any "Water is
  needed in" line.

### Refusals and warnings
- A room or a valve that's listed twice is refused, but two repairs may have the same name.
- A cell that's read is refused if it has a control character, or if it's blank and README.md doesn't
  allow that. So is a room's name with an invisible character, a cell of spans that has only separators,
  and a `minutes` cell that isn't digits alone, such as +30 or 30.0.
- The rule on ditto marks covers the header and blank rows too. A line break is a CR or an LF, and tabs
  and no-break spaces count as spaces.
- A refusal names one mistake. Files are judged in the order of the command line. In each, any mistake
  that `plan` would refuse comes before those in `needs water`, `refill` or `minutes`, even in their
  headings. Of the times that could be night or afternoon, the first is named, and 5:00-5:00 is refused
  for that, and not for its equal ends.
- The warning about an absent optional column lists the ignored headings as they're written, in the
  file's order. It's printed once that file has been accepted, even if a later file is refused.
