# Notes

## Open questions
- Should a ditto mark with words after it, as in `" as above`, be refused too? With a second mark
  below it, it hides a row, but it can't be told from a note of several lines that begins with a word,
  and those have to be accepted. So it's accepted, and README.md gives it as a limit.

## Rules that must always hold
1. The plumber never opens a live pipe: a repair's valve isn't stuck, and shuts off every room of
   the repair.
2. No more rooms lose water than have to: no other valve that could be used affects fewer.
3. Every occupied room that loses water gets one notice, and no other room gets any.
4. Valves whose ranges overlap without nesting are reported, and neither is ever used.
5. No repair is forgotten: it's in one round, with all that need the same valve, or it's listed as
   not planned.
6. A range means the real rooms between its ends in strverscmp's order, and a missing end or
   inconsistent zero padding is always flagged.
7. Rounds and notices come in corridor order.
8. A valve whose tag names a room that doesn't exist is never closed, and a repair that names one is
   never planned.
9. A backwards range between two real rooms never hides an overlap.
10. Exactly the rooms that no tag covers are reported as such.
11. Every scheduled round lies within the plumber's shifts, lasts as long as its repairs need, and
    overlaps no other.
12. In a schedule, no occupied room is without water at a time when it was promised water, refills
    included.
13. In a schedule, a guest's notice gives exactly the minutes when that room has no water, refills
    included.
14. A refill takes none of the plumber's time.
15. A ditto mark that's alone in its cell never makes a room, valve, repair or shift vanish: each row is
    read, or the file is refused.
16. A time from 1:00 to 6:59 with a one-digit hour is never taken for night.

## Other rules
- A name that's exactly a room's means that room, even if another differs only in its padding. But
  4-5 has two readings if 4, 5 and 4-5 are all rooms. Capitals matter, so 3a isn't 3A, and a missing
  end in the wrong case, as in 3A-3f, is also flagged as a likely slip. So is a missing end with a
  letter outside A to Z, unless the nearest room has the same one.
- A range may be written with a hyphen, an en dash or an em dash. A room's name may have dashes, as in
  B-1-B-9, but no comma or semicolon.
- If no dash splits a range into two real rooms, it's in doubt, but is still shown with rooms and
  judged for overlaps. They come from the reading whose only cause for doubt is a missing end. If there
  are several, the first is used, with a flag. If there's none, a tag that's named like the real rooms,
  as 2-3 is like 2-1, is a missing room and covers nothing, unless it splits into two like names of
  which one is real.
- A backwards range is turned round by swapping its ends, so 5-4 means 4 to 5 even if there's a room
  4-5. Its flags quote it as it's written.
- Padding is compared within one range, among its ends and rooms, and only between names that have
  their numbers, letters and dashes in the same places. So 01 clashes with 3, but not with 3A or B1.
  The letters may be of any alphabet.
- Overlaps are judged on the real rooms that tags expand to. A stuck or doubtful valve still makes
  one that it overlaps untrusted.
- A stuck valve is stuck open, so it stays in the map and feeds those below it. Neither of two valves
  with the same rooms is shown as feeding the other.
- Of valves that affect equally few rooms, the one with the fewest flags is used, and then the first
  listed. Vacant rooms count as affected.
- Rounds go by the first room that loses water, and then the smaller goes first. A round isn't merged
  into a larger one around it, so a guest may lose water more than once.
- A room or a valve that's listed twice is refused, and so is a blank cell or a control character in a
  column that's read, or an invisible character in the room list's names. Only a `needs water` or a
  `refill` cell may be blank. Two repairs may have the same name.
- The rule on ditto marks covers the header and blank rows too. A line break is a CR or an LF, and tabs
  and no-break spaces count as spaces. Marks that don't make valid CSV are refused as bad quotes.
- A cell of spans that has only separators is refused, in `needs water` as in `hours`. `minutes` is
  written in digits alone, so +30 and 30.0 are refused.
- Of the times that could be night or afternoon, a refusal names just the first. 5:00-5:00 is refused
  for that, and not for its equal ends.
- A repair whose round fits nowhere keeps its padding flags under "Not planned", as rule 6 asks. They
  come after any "Water is needed in" line.
- Refills play no part in choosing a repair's valve, even in a tie.
- The warning about an absent optional column lists the ignored headings as they're written, in the
  file's order. It's printed once that file has been accepted, even if a later file is refused.
