# Notes

## Open questions
None.

## Rules that always hold
### Who may do what
- Nobody sees or changes anything without signing in, and nobody joins without an invitation.
- Everyone who is signed in sees every mooring, part and reading, and the logbook.
- A **deckhand** enters readings, strikes out their own, and replaces, moves, reorders, takes off and
  scraps parts.
- A **harbormaster** does all that too. Only they can add, change or remove a mooring, set its next
  lift, list a part, change a part's tag or discard thickness, remove a position, bring back a
  scrapped part, strike out someone else's reading, invite deckhands or see email addresses.
- Only a harbormaster can give a mooring its first position, so a deckhand can't fit an extra to one
  that has none.
- An **admin** is a harbormaster who also gives out roles.

### Wear
- A part has up to two lines. One runs through its last two inspections. Its **steady line** runs to its
  thinnest inspection (the latest, if several are equal), from the latest that's at least 90 days
  afloat before that. With no such inspection, it has no steady line.
- The steady line counts only days afloat, for its rate and as it's carried forward. A stay in the store or
  as scrap takes off the days from the date that the part was put or added there to the date that it was
  fitted, or to today. Every other day is afloat, including those before the part was entered and all from
  today on. The line through the last two inspections counts every day.
- A part is marked "won't last" if either line falls below its discard thickness by the next lift, or by
  today if that's later. So the steady line never clears a mark that the last two inspections give.
- A part with no steady line that isn't otherwise marked is marked "near discard" if its thinnest inspection
  leaves a quarter or less of the gap between its size and its discard thickness. It's then treated like one
  that won't last. Any other unmarked part with no steady line is "Can't project yet".
- Every screen, preview and offer of a spare judges a part alike.
- A part is judged by its own discard thickness, even in a position that lists a lower one.
- The next lift is the one that the harbormaster last set, even while the mooring is on deck. If it has
  passed, the mooring needs work, and its parts are projected to today.
- A part that has been measured below its discard thickness is marked, and can't be fitted, whatever it
  reads later. Only striking out the low reading clears that.
- No part is called sound unless it has a steady line, and both its lines last until the next lift.
- A mooring is never called sound while a part is marked or missing, or its lift is overdue.

### Parts
- A part is never on two moorings, even if two deckhands fit it at once. The second is told who got
  there first.
- Two parts are never in the same position, and no two parts have the same tag.
- A part only goes where the same kind is listed, with a discard thickness that's no higher than its
  own. So a deckhand can't lower the bar by swapping in a lighter part.
- A scrapped part is never fitted.
- Every move is written in the logbook, under the name of whoever made it.

### The record
- A part's readings follow it when it moves.
- No part, reading or logbook entry is ever deleted. A wrong reading is struck out, and stays in view.
- Nobody enters a reading in someone else's name, or for a day that hasn't come.

## Other rules that a user would notice
- Thicknesses are in millimeters, to one decimal place, from 0.1 to 200.
- A part's readings from one day are one inspection, and the thinnest counts.
- There's no quota on readings, though a call takes only one for each part.
- Readings are dated the day that their form's first figure was typed, unless another is chosen.
- A reading shows where its part was when it was entered, which for a late entry may not be where it
  was measured.
- If a part is taken off while a deckhand has its figure on an open sheet, the figure is still saved
  with it. A scrapped part takes readings like any other.
- A part that would be exactly at its discard thickness on the day of the lift isn't marked.
  Projected thicknesses are rounded down.
- "Good until", the projected thickness, the chart and the working follow whichever line runs out first, or
  the last two inspections on a tie. The working says which line it is, and how many days ashore it left
  out since the first of its two inspections. On the chart, a steady line is level during a stay.
- A part with no steady line still shows the projection of its last two inspections, which is drawn in gray
  unless it falls short. A mooring's "Good until" names a part that's near discard.
- The sheet, the mooring and the part's screen warn if a part's last two inspections are under 30 days
  apart, or if the last is thicker. A thicker reading counts as no wear between those two.
- A mooring is a list of positions, from the buoy down. A part that's moved or taken off leaves a gap,
  which counts as work until it's filled or the harbormaster removes the position.
- A part can also be moved onto a mooring as an extra, which adds a position at the bottom.
- A new part that a deckhand fits takes its size and discard thickness from its position, and is
  measured as it goes on. Changing a fitted part's size or discard thickness changes its position's,
  so an edit is refused if the part has moved since the harbormaster opened it.
- A reading that's over a fifth thicker than the part was when new, or 30 years old or more, is
  refused as a slip of the finger. So is a lift that's 10 years or more from today.
- People's names, mooring names and part tags are compared without regard to case, extra spaces or
  characters that don't show. A letter from another alphabet makes a name different, even if it looks the
  same, and "C-1", "C 1" and "C1" are three tags.
- Removing a mooring sends its parts to the store.
- Anyone can change their own name, though not to someone else's. The change is logged. Nor can
  anyone be invited under a name that's taken, even by someone who has left. An admin who's added by
  ADMIN_EMAIL is the exception, and is always called "Admin" at first.
- The work list puts moorings with a worn-out or missing part first, and then goes by the day on which
  a part runs out or the lift is due. It offers each job the lightest spare that suits and would not be
  marked there. A part that's near discard, with no day on which it runs out, goes by its mooring's lift.
- "Today" is the date in the server's time zone.
