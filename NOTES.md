# Notes

## Rules that always hold
### Who may do what
- Nobody sees or changes anything without signing in, and nobody joins without an invitation.
- Everyone who is signed in sees every mooring, part and reading, and the logbook.
- A **deckhand** enters readings, strikes out their own, and replaces, moves, swaps, reorders, takes off
  and scraps parts. They also raise moorings, sign off lifts, and call off those that they raised.
- A **harbormaster** does all that too. Only they can add, change or remove a mooring, set its next
  lift or its lift interval, list a part, change a part's tag or discard thickness, remove a position, bring
  back a scrapped part, strike out someone else's reading, call off someone else's lift, sign off with
  something outstanding, invite deckhands or see email addresses.
- Only a harbormaster can give a mooring its first position, so a deckhand can't fit an extra to one
  that has none.
- An **admin** is a harbormaster who also gives out roles.

### Wear
- A part has up to two lines. One runs through its last two inspections. Its **steady line** runs to its
  thinnest inspection (the latest, if several are equal), from the latest that's at least 90 days
  afloat before that. With no such inspection, it has no steady line.
- The steady line counts only days afloat, for its rate and as it's carried forward. A stay in the store or
  as scrap takes off the days from the date that the part was put or added there to the date that it was
  fitted, or to today. Every other day is afloat, including those before the part was entered and all from
  today on. The line through the last two inspections counts every day.
- A part is marked "won't last" if either line falls below its discard thickness by the next lift, or by
  today if that's later. So the steady line never clears a mark that the last two inspections give.
- A part with no steady line that isn't otherwise marked is marked "near discard" if its thinnest inspection
  leaves a quarter or less of the gap between its size and its discard thickness. It's then treated like one
  that won't last. Any other unmarked part with no steady line is "Can't project yet".
- Every screen, preview and offer of a spare judges a part alike.
- A spare that the work list offers is unmarked if the mooring is raised and it's fitted that day.
- A part is judged by its own discard thickness, even in a position that lists a lower one.
- If the next lift has passed, the mooring needs work, and its parts are projected to today.
- A part that has been measured below its discard thickness is marked, and can't be fitted, whatever it
  reads later. Only striking out the low reading clears that.
- No part is called sound unless it has a steady line, and both its lines last until the next lift.
- The sheet gives a verdict for just the figures that it would save for its mooring's parts, in any language.
- A mooring is never called sound while a part is marked, missing or not measured, or while it's on deck
  or its lift is overdue.

### Lifts
- A mooring's **lift interval** is 1 to 60 whole months, and 12 unless it's been set. Changing it moves no date.
- A mooring can be raised if it has positions and isn't on deck, so it has at most one lift under way. Its
  next lift becomes today plus its interval, or that month's last day if it's too short.
- A mooring that's on deck needs work and can't be removed. Its days on deck count as afloat.
- A deckhand changes a next lift only by raising or calling off. Calling off puts back the date from before
  the raising, unless a harbormaster has changed it since. Readings and moves stay.
- What's **outstanding** is each gap, each marked part, each part with no reading dated on or after the day of
  raising, and having no positions. Struck-out readings never count.
- No deckhand signs off a lift with anything outstanding, even if someone changes the mooring or its readings
  at that moment. A harbormaster can, with a reason, unless they weren't shown all of it. That clears no mark.
- A sign-off or calling off from an out-of-date screen never ends a later lift.
- A part that was on a mooring at its sign-off is "Not measured", in place of "Sound" or "Can't project yet",
  for as long as it has no reading dated on or after that raising. That follows it to any mooring, which then
  needs work. It isn't a mark, so its job takes no spare, and the part can be offered as one.
- Each raising, sign-off and calling off is written in the logbook.

### Parts
- A part is never on two moorings, even if two deckhands fit it at once. The second is told who got
  there first.
- Two parts are never in the same position, and no two parts have the same tag.
- A part only goes where the same kind is listed, with a discard thickness that's no higher than its
  own. So a deckhand can't lower the bar by swapping in a lighter part.
- A scrapped part is never fitted.
- Every move is written in the logbook, under the name of whoever made it.
- A **swap** puts each of two fitted parts in the other's position. It moves both or neither, and no others,
  even if someone else reaches for one at that moment.
- A swap that would fit a worn-out or too light part is refused, even within one mooring.
- Each part keeps its own readings through a swap, and has no stay ashore. No position changes.

### The record
- A part's readings follow it when it moves.
- A figure on an open sheet is saved with its own part, whatever is done meanwhile to that part or its mooring.
- No part, reading or logbook entry is ever deleted. A wrong reading is struck out, and stays in view.
- Nobody enters a reading in someone else's name, or for a day that hasn't come.
- A signed-off lift's record never changes.

## Other rules that a user would notice
- Thicknesses are in millimeters, to one decimal place, from 0.1 to 200. They can be typed with a point or with
  the decimal mark of the browser's language. "17.50" has two places, and is refused.
- A part's readings from one day are one inspection, and the thinnest counts.
- There's no quota on readings, though a call takes only one for each part.
- Readings are dated the harbor's day when their form's first figure was typed, unless another is chosen. The form
  shows that day, with or without a signal.
- A reading shows where its part was when it was entered, which for a late entry may not be where it
  was measured.
- A part that has left the mooring keeps its row on a sheet that has its figure, and says "Taken off" in place
  of a verdict. A scrapped part takes readings like any other.
- If its mooring is removed, a sheet with a figure says so, and saving or canceling leads to the list of moorings.
  One with no figure says "That mooring isn't in the harbor's list."
- A part that would be exactly at its discard thickness on the day of the lift isn't marked.
  Projected thicknesses are rounded down.
- "Good until", the projected thickness, the chart and the working follow whichever line runs out first, or
  the last two inspections on a tie. The working says which line it is, and how many days ashore it left
  out since the first of its two inspections. On the chart, a steady line is level during a stay.
- A part with no steady line still shows the projection of its last two inspections, which is drawn in gray
  unless it falls short. A mooring's "Good until" names a part that's near discard.
- The sheet, the mooring and the part's screen warn if a part's last two inspections are under 30 days
  apart, or if the last is thicker. A thicker reading counts as no wear between those two.
- A mooring is a list of positions, from the buoy down. A part that's moved or taken off leaves a gap,
  which counts as work until it's filled or the harbormaster removes the position.
- A part can also be moved onto a mooring as an extra, which adds a position at the bottom.
- The move dialog lists the moorings whose name or boat has what's typed, in order of name. One whose whole name
  has been typed comes first, in any case and with any extra spaces, and Enter chooses the first.
- When a fitted part is moved into a position that holds another, "Swap them" is offered after "Scrap it", which
  is the default, and "Keep it in the store". The two may be on one mooring, and on deck or not. The dialog then
  says where the other part will go and gives both new verdicts, or else says why they can't be swapped. A part
  that won't last is still fitted.
- A swap is refused if either part has moved since the dialog showed it, even if it has come back. It's one
  entry in the logbook, which is in the history of both parts and both moorings.
- A new part that a deckhand fits takes its size and discard thickness from its position, and is
  measured as it goes on. Changing a fitted part's size or discard thickness changes its position's,
  so an edit is refused if the part has moved since the harbormaster opened it.
- A reading that's over a fifth thicker than the part was when new, or 30 years old or more, is
  refused as a slip of the finger. So is a lift that's 10 years or more from today.
- People's names, mooring names and part tags are compared without regard to case, extra spaces or
  characters that don't show. A letter from another alphabet makes a name different, even if it looks the
  same, and "C-1", "C 1" and "C1" are three tags.
- Removing a mooring sends its parts to the store.
- Anyone can change their own name, though not to someone else's. The change is logged. Nor can
  anyone be invited under a name that's taken, even by someone who has left. An admin who's added by
  ADMIN_EMAIL is the exception, and is always called "Admin" at first.
- A mooring's condition is the first that applies of "Replace parts", "Part missing", "On deck", "Lift overdue",
  "Not measured", "Can't project yet" and "Sound". One that's on deck says so wherever it's listed, whatever
  its condition.
- The work list puts moorings that are on deck first. Among those, and among the rest, any with a worn-out or
  missing part come first, and then it goes by the day on which a part runs out or the lift is due. It offers
  each gap or marked part the lightest spare that suits and would not be marked there. A part that's near
  discard, with no day on which it runs out, goes by its mooring's lift.
- For a mooring that isn't on deck, a spare also has to be unmarked for the next lift that raising would set. The
  raising is taken to be on the due day for a coming lift that isn't overdue, and otherwise today. The dialogs
  only judge a spare by the lift that's set, so they can call one sound that the work list passes over.
- The work list's **coming lifts** are the moorings that aren't on deck, and are overdue or due within 60 days,
  soonest first. Each shows the parts that would be marked if its next lift were one interval after its due
  day, or after today if it's overdue. That marks nothing. They're totalled by each part's own kind and size,
  whatever is in the store, and include those that are marked already. One with no such parts says "Nothing
  to order so far."
- A sign-off's reason has at most 500 characters. A longer one that was saved before that limit stays whole.
- The sheet warns if a mooring that isn't on deck is overdue or due within 30 days, and offers to raise it.
  Any figures that have been typed stay.
- A marked part only counts as shown to the harbormaster if it still has the mark that they saw. So their
  sign-off is refused if a part that wouldn't last has since been found worn out.
- A date that a harbormaster changes while a mooring is on deck stays when the lift is called off, even if
  they've changed it back.
- A mooring's screen lists its signed-off lifts, newest first. Each gives who raised it and signed it off, both
  days, any reason that a harbormaster gave, the next lift, and each position's part, latest inspection and
  verdict just after sign-off. People, positions and parts keep the names that they had then.
- "Today" is the date in the server's time zone.
