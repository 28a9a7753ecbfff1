# Notes

## Rules that always hold
### Who may do what
- Nobody sees or changes anything without signing in, and nobody joins without an invitation.
- Everyone who is signed in sees every mooring, part and reading, and the logbook.
- A **deckhand** enters readings, strikes out their own, and replaces, moves, swaps, reorders, takes off
  and scraps parts. They also raise moorings, sign off lifts, and call off those that they raised.
- A **harbormaster** does all that too. Only they can add, change or remove a mooring, set its next
  lift or its lift interval, list a part, give a mooring its first position (even by fitting an extra), change
  a part's tag or discard thickness, remove a position, bring back a scrapped part, strike out someone else's
  reading, call off someone else's lift, sign off with something outstanding, invite deckhands or see email
  addresses.
- An **admin** is a harbormaster who also gives out roles.

### Wear
- A part has up to two lines. One runs through its last two inspections. Its **steady line** runs to its
  thinnest inspection (the latest, if several are equal), from the latest that's at least 90 days
  afloat before that. With no such inspection, it has no steady line.
- The steady line counts only days afloat, for its rate and as it's carried forward. A stay in the store or
  as scrap takes off the days from the date that the part was put or added there to the date that it was
  fitted, or to today. Every other day is afloat, including those on deck, those before the part was entered
  and all from today on. The line through the last two inspections counts every day.
- A part that has been measured below its discard thickness is marked "worn out", whatever it reads later.
  Only striking out the low reading clears that.
- A part is marked "won't last" if either line falls below its discard thickness by the next lift, or by
  today if that's later. So the steady line never clears a mark that the last two inspections give.
- A part with no steady line is never called sound. If it isn't otherwise marked, it's marked "near discard"
  when its thinnest inspection leaves a quarter or less of the gap between its size and its discard thickness,
  and is then treated like one that won't last. Otherwise it's "Can't project yet".
- Every screen, preview and offer of a spare judges a part alike, and by its own discard thickness, even in a
  position that lists a lower one.
- A mooring needs work, and is never called sound, while a part is marked, missing or not measured, or while
  it's on deck or its lift is overdue.
- A spare that the work list offers suits its position, and is unmarked there both now and if the mooring is
  raised and it's fitted that day. The raising is taken to be on the due day for a coming lift that isn't
  overdue, and otherwise today. For a mooring that's on deck, only its next lift counts.

### Lifts
- A mooring's **lift interval** is 1 to 60 whole months, and 12 unless it's been set. Changing it moves no date.
- A mooring can be raised if it has positions and isn't on deck, so it has at most one lift under way. Its
  next lift becomes today plus its interval, or that month's last day if it's too short. It can't be removed
  while it's on deck.
- A deckhand changes a next lift only by raising or calling off. Calling off puts back the date from before
  the raising, unless a harbormaster has changed it since, even if they've changed it back. It undoes no
  reading or move.
- What's **outstanding** is each gap, each marked part, each part with no reading dated on or after the day of
  raising, and having no positions. Struck-out readings never count.
- No deckhand signs off a lift with anything outstanding, even if someone changes the mooring or its readings
  at that moment. A harbormaster can, with a reason, and that clears no mark. They're refused unless they were
  shown all of it, and a marked part only counts as shown if it still has the mark that they saw.
- A sign-off or calling off from an out-of-date screen never ends a later lift.
- A part that was on a mooring at its sign-off is "Not measured", in place of "Sound" or "Can't project yet",
  for as long as it has no reading dated on or after that raising. That follows it to any mooring. It isn't a
  mark, so its job takes no spare, and the part can be offered as one.

### Parts
- A part is never on two moorings, even if two deckhands fit it at once. The second is told who got
  there first.
- Two parts are never in the same position, and no two parts have the same tag.
- No part is fitted if it's scrapped or worn out, or unless its position lists the same kind with a discard
  thickness that's no higher than its own. That goes for both parts of a swap, even within one mooring. So a
  deckhand can't lower the bar by putting in a lighter part.
- A **swap** puts each of two fitted parts in the other's position, with no stay ashore. It moves both or
  neither, and changes no other part and no position, even if someone else reaches for one at that moment. It's
  refused if either has moved since the dialog showed it, even if it has come back.

### The record
- A part's readings follow it when it's moved or swapped.
- A figure on an open sheet is saved with its own part, whatever is done meanwhile to that part or its mooring.
  The sheet gives a verdict for just the figures that it would save for its mooring's parts, in any language.
- Every move, raising, sign-off and calling off is written in the logbook, under the name of whoever made it.
- No part, reading or logbook entry is ever deleted. A wrong reading is struck out, and stays in view.
- Nobody enters a reading in someone else's name, or for a day that hasn't come.
- A signed-off lift's record never changes.

## Other rules that a user would notice
### Readings and the sheet
- A thickness can be typed with a point or with the decimal mark of the browser's language.
- A part's readings from one day are one inspection, and the thinnest counts.
- Readings are dated the harbor's day when their form's first figure was typed, unless another is chosen. The form
  shows that day, with or without a signal. If every figure is erased, the day stays until the page is left or
  reloaded.
- A reading shows where its part was when it was entered, which for a late entry may not be where it
  was measured.
- A sheet keeps the row of a part that has left the mooring if it has a figure, and says "Taken off" in place of a
  verdict. If the mooring is removed, a sheet with a figure says so, and saving or canceling leads to the list of
  moorings.
- The sheet warns if a mooring that isn't on deck is overdue or due within 30 days, and offers to raise it
  without losing the figures.

### Projections
- A part that would be exactly at its discard thickness on the day of the lift isn't marked.
  Projected thicknesses are rounded down.
- "Good until", the projected thickness, the chart and the working follow whichever line runs out first, or
  the last two inspections on a tie. The working says which line it is, and how many days ashore it left
  out since the first of its two inspections.
- On the chart, a steady line is level during a stay. The projection of a part with no steady line is gray,
  unless it falls short.
- A mooring's "Good until" names a part that's near discard.
- The sheet, the mooring and the part's screen warn if a part's last two inspections are under 30 days
  apart, or if the last is thicker. A thicker reading counts as no wear between those two.

### Moorings and moves
- A mooring is a list of positions, from the buoy down. A part that's moved or taken off leaves a gap,
  which counts as work until it's filled or the harbormaster removes the position. A part that's moved onto a
  mooring as an extra adds a position at the bottom.
- A mooring's condition is the first that applies of "Replace parts", "Part missing", "On deck", "Lift overdue",
  "Not measured", "Can't project yet" and "Sound". One that's on deck says so wherever it's listed, whatever
  its condition.
- The move dialog lists the moorings whose name or boat has what's typed, in order of name. One whose whole name
  has been typed comes first, in any case and with any extra spaces, and Enter chooses the first.
- When a fitted part is moved into a position that holds another, "Swap them" is offered after "Scrap it", which
  is the default, and "Keep it in the store". The two may be on one mooring, and on deck or not. The dialog then
  says where the other part will go and gives both new verdicts, or else says why they can't be swapped.
- Changing a fitted part's size or discard thickness changes its position's.
- Removing a mooring sends its parts to the store.
- A mooring's screen lists its signed-off lifts, newest first, with who raised each and signed it off. The
  verdicts are from just after sign-off, and people, positions and parts keep the names that they had then.

### The work list
- It puts moorings that are on deck first. Among those, and among the rest, any with a worn-out or
  missing part come first, and then it goes by the day on which a part runs out or the lift is due. A part that's
  near discard, with no day on which it runs out, goes by its mooring's lift.
- Each gap or marked part is offered the lightest spare that would do. The dialogs only judge a spare by the
  lift that's set, so they can call one sound that the work list passes over.
- A **coming lift** counts its interval from its due day, or from today if it's overdue, and marks nothing. Its
  parts are totalled by each one's own kind and size, whatever is in the store, and include those that are marked
  already. One with no such parts says "Nothing to order so far."

### Names
- People's names, mooring names and part tags are compared without regard to case, extra spaces or the
  characters that Unicode calls ignorable, such as a zero-width space. "C-1", "C 1" and "C1" are three tags.
- Two names can differ and still look the same. One that's taken is accepted again with a braille blank (U+2800)
  after it, spelled backward inside a right-to-left override, or with a like letter from another alphabet.
- Anyone can change their own name, and the change is logged. Nobody can take or be invited under a name that
  compares the same as another person's, even one who has left or is only invited. Withdrawing an invitation frees
  its name. An admin who's added by ADMIN_EMAIL is the exception, and is always called "Admin" at first.
