# Mooring Check

A harbor's inspection log. The harbormaster lists each mooring's parts, their discard thicknesses and
its next lift. Deckhands enter readings, and replace, move and swap parts. The app charts each part's wear,
projects it by two lines, and makes a work list of what won't last until the lift. One line runs through
the last two inspections. The other, the steady line, spans at least 90 days afloat, and leaves out stays
in the store or as scrap. NOTES.md has the rules, and who may do what.

On lift day, someone raises the mooring, and its parts are then judged by the lift after. The crew measures
and replaces them until nothing is outstanding, and signs it off, which saves a record. The work list
looks 60 days ahead, for what to order. A lift goes by the day on which its raising was entered, and earlier
readings don't count for it, so enter it on the day.

To swap two fitted parts, move one into the other's position and choose "Swap them". Both move in one step,
so neither mooring has a gap. Each has to suit its new position, and neither can be worn out.

Equal readings 90 days afloat apart show no wear, however thin the part. A chain that reads 18.0, then 14.0
a year later, and then 14.0 after 90 more days is "Sound", though it's right at its discard thickness.

Stays go by the dates on which the moves were entered, so enter each move on the day that it's made.
A stay that began before the app recorded stays counts as afloat, which can make that part's wear look
slower than it is. Once a stay, a lift or a lift interval is saved, a release from before those were
recorded won't start on the data, so take a backup before you upgrade.

## Starting it
It's written in Stet, and needs Node 22.15 or later for its tests and for `--watch`.

    ADMIN_EMAIL=you@example.com ADMIN_PASSWORD=a-long-password stet run --watch

Open http://127.0.0.1:8081, sign in, add a mooring, and invite the others under Crew. `stet run` prints
their invitations in place of mailing them. It also starts with no settings, but nobody can sign in until
there's an admin. Admins give out roles, and can demote or disable each other.

    stet prove             # proves the claims
    stet test --scripts    # runs the tests, and then the built server
    stet accept            # records the saved types, after they change

## What's proved
### What the screens are told
- A part is worn out if and only if one of its readings is below its discard thickness. Any other won't
  last if and only if either line is below that by the next lift (or by today, if that's later). Of the
  rest, those with no steady line are near discard if and only if a reading leaves a quarter or less of the
  gap between their size and their discard thickness. An unmarked part is not measured if and only if it has
  no reading since a raising that it was signed off in. Just the others that have a steady line are sound.
- No part is called sound without readings at least 90 days apart. A later reading that's thicker than the
  thinnest never clears the steady line's mark.
- A part that isn't worn out won't last if and only if its "Good until" is before the lift or today.
- The steady line counts just the days that are in no stay, and no stay runs past today. Each move, and
  each new spare, goes into the part's stays under the harbor's date. From then on, its stays are just the
  days that it ended ashore. What they are once the server's date has been set back is only tested.
- Every verdict that the server sends goes by that part's own readings, wherever they were taken, less
  those struck out. It goes by the part's own thicknesses and stays, the lift of the mooring that it's on or
  is offered for, and the date in the server's time zone. A part that's ashore is otherwise only judged
  by whether it's worn out. src/truth.stet says this in terms of the saved rows.
- The list of moorings has every mooring, with a verdict or a gap for each of its positions. A mooring
  needs work if and only if a part is marked, missing or not measured, none is listed, it's on deck or the
  lift has passed. It's called sound only if every part is, and it needs no work. Looking up two moorings'
  parts never finds the same part on both.
- The work list has every marked, missing or unmeasured part and every mooring that's overdue or on deck, and
  nothing that needs no work. Each spare that it offers is in the store, suits the position and wouldn't be
  marked there. None is offered twice, or for a job of measuring. That it finds a spare when there is one, and
  picks the lightest, is only tested. So are its order, and that it lists a mooring that has no positions.
- What's given as outstanding is just a mooring's gaps, its marked parts and its parts with no reading since
  the raising, or else that it has no positions. The sentences that name them are only tested.
- The coming lifts are just the moorings that aren't on deck and are overdue or due within 60 days, soonest
  first. Each has just the parts that would be marked one interval on. Their totals are only tested.
- A position's choice of spares has just the parts in the store that suit it and aren't worn out.
- A swap's preview allows just the swaps that would be accepted, and gives each part its verdict on the other's
  mooring. The places that it names, and its reason for refusing, are only tested.
- The page is sent each day's thinnest reading, and those give the same verdict as all the readings do.

### What's accepted
- An inspection sheet is accepted if and only if it has a figure, has no part twice, its day is neither in
  the future nor 30 years ago, and each figure is at most a fifth over its part's size, wherever that part
  is. Each is then saved under its own part, with that day and thickness, and no part gains two.
- A reading can be struck out by its author or a harbormaster, and by nobody else. No other goes with it.
- A part is fitted into a position if and only if it hasn't moved since the deckhand saw it, the position
  lists and holds what it did, and the part suits it, isn't scrapped or worn out, and isn't there already.
  It's then there with its readings, the old part is where the deckhand sent it, and no other part has
  changed. A second deckhand who saw it before that is refused. A part that won't last is still fitted.
- Fitting a new part, fitting an extra and taking a part ashore are also accepted just when they should
  be. They leave the part, and any that it replaces, where it was sent, and move no other.
- Two parts are swapped if and only if they're in different positions, neither has moved since the deckhand
  saw it, and each suits the other's position and isn't worn out. Each is then where the other was, and no
  position, reading or other part has changed. Neither begins a stay, and one new entry, in the caller's name,
  is about both parts and both moorings. A second deckhand who saw either part as the first did is refused.
  A refused swap moves nothing.
- A new mooring is saved with the lift that the harbormaster gave, and a listed part or a spare with its
  thicknesses. An edit of a part is refused if the part has moved, and changes no position but its own.
  That the harbormaster's changes are accepted, that an edit saves what was typed, and that positions can
  be reordered, is only tested.
- A mooring is raised if and only if it has positions and isn't on deck. Its next lift is then the harbor's
  date plus its interval.
- A lift is called off if and only if it's the one that the caller named, it's under way, and they raised it
  or are a harbormaster. The next lift goes back, unless a harbormaster has changed it. No part or reading changes.
- A lift is signed off if and only if it's the one that the caller named, it's under way, and either nothing is
  outstanding, or a harbormaster gives a reason and was shown all of it. So no deckhand signs off a part that's
  worn out or has no reading since the raising. That the page passes just what it showed is only tested.
- A sign-off moves no date and changes no reading, and each part on the mooring then needs a reading from that
  raising on. Its record has both days, the next lift, a harbormaster's reason, and each position's part, latest
  inspection and verdict. The people's names in it, and sending it to the screen, are only tested.

### What no call can do
Each of these is also checked as a change is saved.
- delete a part or a reading, move a reading to another part, or enter one from someone else's account
- change a reading, other than to strike it out as its author or a harbormaster
- change the logbook, or move a part without a new entry about it, even by moving its position. The
  entry's words are only tested.
- change or delete a signed-off lift's record, or add one other than as that lift ends
- remove a mooring that's on deck, or give it a second lift while one is under way
- set the day from which a part needs a reading other than by a sign-off, or move it earlier
- put a part ashore without a stay, fit it without ending that stay, or lose one of its earlier stays
- fit a scrapped or worn-out part, or one of the wrong kind or with too low a discard thickness for its
  position
- leave a reading without its part, a fitted part without its position, or a position without its mooring
- let a deckhand change a mooring's details or interval, a part's tag or its thicknesses, or someone else's
  name, remove a position, or give a mooring its first
- let a deckhand change a next lift, other than by raising the mooring or calling off their own lift

### Where the proofs stop
They're about the server's queries and mutations, from a signed-in caller to the reply or the change that's
handed to the store. They take Stet's word for the store, for sign-in and for time zones. They say nothing
of a call that panics, and a change that's accepted still has to pass the checks below and reach the disk.
Of the queries, only the list of moorings, a mooring's parts and lift under way, the work list and the coming
lifts are proved not to be refused.

## What's checked on every save, but not proved
A position holds one part, and no two tags or moorings' names differ only in case. No reading is dated after today in the
world's earliest time zone. No call of any kind saves a deckhand's sign-off with something outstanding, which is
proved only of the one that signs off.

## What's only tested
- All that the page does with a reply, including the charts and its previews of a verdict. Which line is
  shown on a tie, the order of a mooring's positions, and where a part is offered, including as an extra or for a swap.
- That strangers see nothing, that nobody joins uninvited or takes a name that's in use, and that deckhands
  can't see email addresses.
- Which names and tags count as the same. The claim about fitting a new part shares that with the code.
- That each step of a lift is logged, and that the parts list and the move dialog say which moorings are on deck.
- That a sign-off's reason is refused if it's over 500 characters, and that a longer one from before is shown whole.
- Deckhands who act at once, lost replies, crashes and failing disks.

src/model.tests has the crew do random work on the whole server and on a plain model, and compares what's
accepted and what each query says. src/histories.tests compares the arithmetic with that model on many more
histories. test/large_harbor.mjs runs the built server with 300 moorings and 18,000 readings.

## Finding your way
- share/ has the arithmetic, which both sides use. Start with wear.stet. afloat.stet counts days afloat.
- src/ is the server. state.stet has the saved data and its rules, and fitting.stet moves and swaps parts.
  lifts.stet raises moorings and signs them off. truth.stet has what the queries' claims compare their answers with.
- site/src/ is the page, which starts in app.stet.
- No table is private, since the whole crew sees the same harbor. Email addresses aren't in its tables.

The page uses Stet's look, data tables, sortable list, dialogs, tabs, menus, combobox, toasts and tooltips.
The charts are drawn by hand, as Stet has no part for them. It leaves out these:
- extra/data_table for a mooring's parts and the inspection sheet. One is a drawing that runs unbroken from
  row to row, and the other is a form that's saved all at once. Nor is it used for the work list and its coming lifts,
  which are cards to print.
- extra/zoomable, since a chart has a point or two a year, and fits on a phone.
- widgets/shortcuts, since it's mostly used on a phone on deck.

## Putting it online
Stet's pages are experimental.

For a hosting service, run `stet release --verify --target x86_64-linux-gnu` and then `stet deploy docker`, which adds a Dockerfile and out/backup. Ship everything in out/, and give it these settings. `stet doc DEPLOY BACKUPS` has the rest.
- HOST=0.0.0.0 serves other machines, and PORT is 8080 by default. HOSTS lists the names that people call it by, separated by commas, such as moorings.example.com or a router's nas.lan or nas.fritz.box. The server refuses any other, apart from an address or a local name such as localhost.
- STET_BEHIND_PROXY=https says that a proxy in front of it handles TLS. With no proxy, as on a local network, set it to `none`. Passwords and cookies then travel unencrypted.
- DATA is the folder that it saves in, which has to be on a disk that lasts. After the first start, set DATA_THERE=1, so that it won't start empty if that disk is missing. Back it up with `out/backup --from FOLDER --to NEW_FOLDER`, and never with cp.
- ADMIN_EMAIL and ADMIN_PASSWORD add an admin. Use an address that's yours, since its mail can reset the password. If no admin can sign in, a new address adds another.
- SMTP is the mail relay's HOST:PORT, and SMTP_LOGIN is user:password@HOST if it needs a login. MAIL_FROM is the sender's address, and SITE_URL is where a mail's links lead.
- TZ is the harbor's time zone, such as Europe/Oslo, which decides what day it is.
