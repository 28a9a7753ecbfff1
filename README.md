# Mooring Check

Mooring Check is a harbor's inspection log. It says which parts of each mooring have to be replaced before that
mooring is next lifted.

A mooring is a string of chains and shackles that holds a boat, and it wears thin underwater. The harbormaster
lists each mooring's parts, the thickness at which each has to be discarded, and the date of the next lift.
Deckhands enter thickness readings, and replace, move and swap parts. The app charts each part's wear and projects
it forward. It marks any part that won't last until the lift, and puts it on a work list.

It's a web app with a server of its own, and the whole crew signs in to it. NOTES.md has its rules, and says who
may do what. Read its [limits](#limits) before you rely on a verdict.

## A first lift
You need Stet, and Node 22.15 or later. Start the server from this folder.

    ADMIN_EMAIL=you@example.com ADMIN_PASSWORD=a-long-password stet run --watch

Open http://127.0.0.1:8081, and sign in with that address and password. You're now an admin, who can do all that a
harbormaster can. Parts and readings can't be deleted, so don't try this on a real harbor's data.

1. **List a mooring.** Press "Add a mooring". Name it `A1`, set "Next lift" to a year from today, and press "Add".
2. **List its chain.** Press "List parts". Enter `Riser` as the position, `C-1` as the tag, `19` as the thickness
   when new and `14` under "Discard below". Press "Add part", and then "Done".
3. **Enter last year's reading.** Press "Enter readings". Set the day to a year ago, type `18` beside C-1, and press
   "Save readings". One reading shows no wear, so the chain says "Can't project yet".
4. **Enter today's reading.** Press "Enter readings" again, leave the day as it is, and type `15`. The chain has lost
   3 mm in a year and has 1 mm to spare, so the sheet says "Replace: won't last". Press "Save readings".
5. **See it on the work list.** Press "Work list". Under A1 it says "Replace C-1", and "None in the store".
6. **Raise the mooring.** Press "A1", and then "Raise mooring". The lift is now under way, and C-1 is outstanding.
7. **Replace the chain.** Press "Replace" in the Riser's row. Enter `C-2` as the tag and `19` as today's thickness,
   and press "Fit it". C-1 is scrapped, and the screen says "Nothing is outstanding."
8. **Sign off.** Press "Sign off". The lift's record appears under "Signed-off lifts", and the work list says
   "Nothing to do".

To bring in the others, invite them under "Crew". `stet run` prints their invitations in place of mailing them.
Admins give out roles, and can demote or disable each other.

## Using it
**A part's wear is projected by two lines.** One runs through its last two inspections, and shows a sudden turn for
the worse. The other is its steady line, which spans at least 90 days afloat and leaves out its stays in the store or
as scrap. The part is marked if either line falls below its discard thickness by the next lift.

**On lift day,** someone raises the mooring, and its parts are then judged by the lift after. The crew measures and
replaces them until nothing is outstanding, and then signs off. The work list looks 60 days ahead, for what to order.

**To swap two fitted parts,** move one into the other's position and choose "Swap them". Both move in one step, so
neither mooring has a gap.

**An unsaved sheet stays on the phone** until it's saved, canceled or discarded. Its figures and their day come back
after a reload, a closed tab or a link, with a notice. So "Enter readings" goes on with that sheet, and "Discard"
empties it. It outlasts a sign-out, and only comes back for the same account.

## Limits
### What a verdict can miss
- An equal or nearly equal reading, 90 days afloat later, can clear a mark, however thin the part is. A chain that's
  discarded below 14.0 and reads 18.0, then 15.0 a year later, won't last. If it reads 14.9 after 90 more days, it's "Sound".
- Time ashore that wasn't entered counts as afloat, which hides wear. So does a stay that began before the app
  recorded stays. Stays go by the dates on which the moves were entered, so enter each move on the day that it's made.
- One old low reading can condemn a chain that isn't wearing, since its steady line runs on from that reading.
- Age alone never marks a part that has too few readings to project.

### What it takes on trust
- A deckhand can strike out their own low reading, measure again and sign off. The part's screen and the logbook
  still show that reading, but the lift's record doesn't.
- An invitation still works after its sender is disabled, so withdraw any that shouldn't.
- A logbook entry shows its author's present name, and two names can be made to look alike, as NOTES.md explains.

### Dates and the sheet
- A lift goes by the day on which its raising was entered, and earlier readings don't count for it. Enter it on the day.
- An unsaved sheet stays on the phone for up to six months. It keeps its old day, even for figures that are typed
  months later. If you type on it and then press "Discard", that day stays too, until you leave or reload the page.
- Saving and reloading both need a signal. With none, the page tells the harbor's day by the time that has passed on
  the phone, to within about ten seconds. The phone's time zone makes no difference, and nor does a clock that was
  already wrong. But if its clock is changed while there's no signal, the day can be wrong, so check it before you save.

### The work list
- A mooring's jobs get their spares from the buoy down, and not by need. The lightest spare is chosen by its discard
  thickness alone, whatever its size.
- The coming lifts don't count gaps, so one with a gap can say "Nothing to order so far."

### What the screens say
- Until the server answers, the dialogs say that no spare or mooring exists.
- A mooring can say "no wear has been measured yet" of a chain whose wear has leveled off.
- The spreadsheet writes the tag C-1 as 'C-1.
- Once a mooring is removed, no screen shows its signed-off lifts.

### What can be entered
- A thickness is from 0.1 to 200 mm, with at most one decimal place, so "17.50" is refused.
- A reading is refused if it's over a fifth thicker than the part was when new, or is 30 years old or more. So is a
  lift that's 10 years or more from today.
- A tag has at most 24 characters, a mooring's or a position's name 40, a boat's 80 and a person's 100. A note or a
  sign-off's reason has at most 500.

### Upgrading
- Once a stay, a lift or a lift interval is saved, a release from before those were recorded won't start on the data.
  Take a backup before you upgrade.

## What's proved
Stet's prover has shown that this section holds for every input, apart from what it calls only tested. It's about the
server: which verdict a part gets, what the screens are told, and which changes are accepted. The page is only tested.

Below, a reading that's been struck out doesn't count, and a part is *marked* if it's worn out, won't last or is near
discard. A part *suits* a position of its kind that lists no higher a discard thickness than its own.

### A part's verdict
A part gets the first of these that applies.
1. **Worn out:** one of its readings is below its discard thickness.
2. **Won't last:** either line falls below that by the next lift, or by today if that's later. That's just
   when its "Good until" is before that day.
3. **Near discard:** it has no steady line, and a reading leaves a quarter or less of the gap between its
   size and its discard thickness.
4. **Not measured:** it was on a mooring at a sign-off, and has no reading since that lift began.
5. **Sound** if it has a steady line, and otherwise **Can't project yet**.

These hold too.
- A verdict goes by the part's own thicknesses, stays and readings, wherever they were taken. The lift is that
  of the mooring that it's on or is offered for, and today is the date in the server's time zone. A part that's
  ashore is otherwise only judged by whether it's worn out.
- No part is called sound without readings at least 90 days apart.
- A later reading that's thicker than the thinnest never clears the steady line's mark. An equal or thinner one can.
- The steady line leaves out just the days that the part ended ashore, going by when its moves were entered.
  That's only tested once the server's date has been set back.
- The page is sent each day's thinnest reading, and those give the same verdict as all the readings do.

### Moorings and lists
- No part is ever on two moorings.
- The list of moorings has every mooring, with a verdict or a gap for each position.
- A mooring needs work just when a part is marked, missing or not measured, it has no positions, it's on deck,
  or its lift has passed. It's called sound only if it needs no work and every part is sound.
- The work list has every marked, missing or unmeasured part, every mooring that's overdue or on deck, and
  nothing that needs no work. Its order, and that it lists a mooring with no positions, are only tested.
- Each spare on the work list is in the store, suits its position, and wouldn't be marked there. Unless the
  mooring is on deck, nor would it be for a lift one interval after the raising. That's taken to be on the due day
  if it's in the next 60 days, and otherwise today. No spare is offered twice, or for a job of measuring. Whether
  it finds a spare, which it picks, and that it's still unmarked when it's fitted on that day, are only tested.
- When a part is replaced, the choice of spares is just those in the store that suit and aren't worn out.
- What's outstanding at a lift is just the mooring's gaps, its marked parts and its parts with no reading since
  the raising, or else that it has no positions.
- The coming lifts are just the moorings that aren't on deck and are overdue or due within 60 days, soonest
  first. Each has just the parts that would be marked one interval on. Their totals are only tested.

### Readings
- A sheet is accepted just when it has a figure, has no part twice, its day is neither in the future nor 30
  years ago, and no figure is more than a fifth over its part's size. Each figure is then saved once, under its
  own part, wherever that part is.
- Only its author or a harbormaster can strike out a reading. No other reading goes with it.

### Moving parts
A move is refused if its part has moved since the deckhand saw it. So of two who fit the same part, the second
is refused. A part keeps its readings through a fitting or a swap, and one that won't last is still fitted.
- **Fitting** is otherwise accepted just when the position lists and holds what the deckhand saw, and the part
  suits it and isn't scrapped, worn out or there already. The old part goes where they sent it, and no other moves.
- **A new part** is fitted in the same way, if its tag is free and its reading is neither below the discard
  thickness nor more than a fifth over its size. It takes the position's thicknesses.
- **An extra** can be any part that isn't scrapped or worn out. A deckhand can't fit one to a mooring with no positions.
- **Going ashore** is open to anyone, but only a harbormaster brings a part back from scrap. Neither this nor an
  extra moves another part.
- **A swap** is accepted just when the two parts are in different positions, neither has moved, and each suits the
  other's position and isn't worn out. Both move or neither does, and no position or other part changes. Neither
  has a stay ashore. One logbook entry, in the caller's name, is about both parts and both moorings.
- **A swap's preview** allows just the swaps that would be accepted, and gives each part's verdict in its new place.

### Lifts
- A mooring can be **raised** just when it has positions and isn't on deck. Its next lift is then today plus its interval.
- A lift can be **called off** only by whoever raised it or a harbormaster. The next lift goes back, unless a
  harbormaster has changed it. No part or reading changes.
- A lift can be **signed off** just when nothing is outstanding, or a harbormaster gives a reason and was shown all
  of it. So no deckhand signs off a part that's marked, or has no reading since the raising.
- Calling off and signing off end only the lift that the caller saw, and only while it's under way.
- A sign-off moves no date and changes no reading. Each part on the mooring then needs a reading from that raising on.
- Its record has both days, the next lift, a harbormaster's reason, and each position's part, latest inspection
  and verdict. Showing that record is only tested.

### The harbormaster's lists
- A new mooring is saved with the lift that was given, and a listed part or a spare with its thicknesses.
- An edit of a part is refused if the part has moved, and changes no position but its own.
- That these changes are accepted, that an edit saves what was typed, and that positions can be reordered, is only tested.

### What nobody can do
These are also checked as each change is saved. Nobody can
- delete a part or a reading, move a reading to another part, or enter one in someone else's name
- change a reading, other than to strike it out as its author or a harbormaster
- change or delete a logbook entry
- move a part without a new logbook entry about it
- change or delete a signed-off lift's record, or add one other than as that lift ends
- remove a mooring that's on deck, or raise it again
- set the day from which a part needs a reading other than by a sign-off, or move it earlier
- put a part ashore without a stay, fit it without ending that stay, or lose one of its earlier stays
- fit a part that's scrapped, worn out or doesn't suit its position
- leave a reading without its part, a fitted part without its position, or a position without its mooring

Nor can a deckhand
- add or remove a mooring, change its details or interval, remove a position, or give a mooring its first
- change a part's tag or thicknesses, or someone else's name
- change a next lift, other than by raising the mooring or calling off their own lift

### Where the proofs stop
They run from a signed-in caller to the reply, or to the change that's handed to the store. They take Stet's word
for the store, for sign-in and for time zones. They say nothing of a call that panics, or of input that's outside
its limits, such as a tag that's too long. A change that's accepted still has to pass the checks below and reach the disk.

The list of moorings, a mooring's parts and lift under way, the work list, the coming lifts and a swap's preview
are proved to give an answer. What's said above of the other screens holds whenever they get one.

## What's checked on every save, but not proved
- A position holds one part, and no two tags or moorings' names differ only in case.
- No reading is dated after today in the world's earliest time zone.
- No call of any kind saves a deckhand's sign-off with something outstanding. That's proved only of the call that signs off.

## What's only tested
- All that the page does is only tested. That includes reading a typed figure, sending the answer that was chosen in a
  dialog, and saying what a harbormaster was shown. It also includes the charts, a mooring's "Good until", and the
  verdicts that are previewed on the sheet and for a new lift date.
- So are the words that go with an answer: the names of moorings, places and people, logbook entries, refusals, and the
  sentences that say what's outstanding.
- Tests alone show that strangers see nothing, that nobody joins uninvited or takes a name that's in use, and that
  deckhands can't see email addresses.
- They check which names and tags count as the same, and so whether a new part's tag is free.
- They check which line is shown on a tie, the order of a mooring's positions, and where a part is offered, including
  as an extra or for a swap.
- They check that each step of a lift is logged, and that the parts list and the move dialog say which moorings are on deck.
- They check that a sign-off's reason is refused if it's too long, and that a longer one from before is shown whole.
- They check the spreadsheet of readings, and what the sheet is told of the time, of parts that have been taken off and
  of a mooring that's been removed.
- They try calls that arrive at the same moment, lost replies, crashes and failing disks.

src/model.tests has the crew do random work on the whole server and on a plain model, and compares what's
accepted and what each query says. src/histories.tests compares the arithmetic with that model on many more
histories. test/large_harbor.mjs runs the built server with 300 moorings and 18,000 readings. src/readme.tests follows
the first lift above.

Three tests draw cases for the sheet. src/sheet_random_upsets.tests changes the parts and the mooring behind it, and
expects each figure to be saved with its part. src/sheet_previews.tests types figures in six languages, and expects a
verdict for just those that are saved. src/sheet_day.tests types round midnight, in several time zones and with no signal.

## Working on it
    stet test --scripts    # runs the tests, and then the built server
    stet prove             # proves the claims
    stet accept            # records the saved types, after they change

- share/ has what both sides use. Start with wear.stet, which has the arithmetic. afloat.stet counts days afloat.
- src/ is the server. state.stet has the saved data and its rules, and fitting.stet fits parts and takes them off.
  lifts.stet raises moorings and signs them off. truth.stet has what the queries' claims compare their answers with.
- site/src/ is the page, which starts in app.stet. harbor_day.stet keeps the harbor's day while there's no signal.
- No table is private, since the whole crew sees the same harbor. Email addresses aren't in its tables.
- AGENTS.md says what a change has to keep to, and where the tests and their helpers are.

The page uses Stet's look, data tables, sortable list, dialogs, tabs, menus, combobox, toasts, tooltips and drafts.
The charts are drawn by hand, as Stet has no part for them. It leaves out these:
- extra/data_table for a mooring's parts and the inspection sheet. One is a drawing that runs unbroken from
  row to row, and the other is a form that's saved all at once. Nor is it used for the work list and its coming lifts,
  which are cards to print.
- extra/zoomable, since a chart has a point or two a year, and fits on a phone.
- widgets/shortcuts, since it's mostly used on a phone on deck.

## Putting it online
Stet's pages are experimental.

For a hosting service, run `stet release --verify --target x86_64-linux-gnu` and then `stet deploy docker`, which adds a Dockerfile and out/backup. Ship everything in out/, and give it these settings. `stet doc DEPLOY BACKUPS` has the rest.
- HOST=0.0.0.0 serves other machines, and PORT is 8080 by default. HOSTS lists the names that people call it by, separated by commas, such as moorings.example.com or a router's nas.lan or nas.fritz.box. The server refuses any other, apart from an address or a local name such as localhost.
- STET_BEHIND_PROXY=https says that a proxy in front of it handles TLS. With no proxy, as on a local network, set it to `none`. Passwords and cookies then travel unencrypted.
- DATA is the folder that it saves in, which has to be on a disk that lasts. After the first start, set DATA_THERE=1, so that it won't start empty if that disk is missing. Back it up with `out/backup --from FOLDER --to NEW_FOLDER`, and never with cp.
- ADMIN_EMAIL and ADMIN_PASSWORD add an admin. Use an address that's yours, since its mail can reset the password. Nobody can sign in until there's an admin. If none can, a new address adds another.
- SMTP is the mail relay's HOST:PORT, and SMTP_LOGIN is user:password@HOST if it needs a login. MAIL_FROM is the sender's address, and SITE_URL is where a mail's links lead.
- TZ is the harbor's time zone, such as Europe/Oslo, which decides what day it is.
