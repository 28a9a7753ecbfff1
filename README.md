# Mooring Check

A harbor's inspection log. The harbormaster lists each mooring's parts, their discard thicknesses and
its next lift. Deckhands enter readings, and replace and move parts. The app charts each part's wear,
projects it from the last two inspections, and makes a work list of what won't last until the lift.
NOTES.md has the rules, and who may do what.

## Starting it
It's written in Stet, and needs Node 22.15 or later for its tests and for `--watch`.

    ADMIN_EMAIL=you@example.com ADMIN_PASSWORD=a-long-password stet run --watch

Open http://127.0.0.1:8081, sign in, add a mooring, and invite the others under Crew. `stet run` prints
their invitations in place of mailing them. It also starts with no settings, but nobody can sign in until
there's an admin. Admins give out roles, and can demote or disable each other.

    stet prove             # proves the claims
    stet test --scripts    # runs the tests, and then the built server
    stet accept            # records the saved types, after they change

## What's proved
- Given a part's readings, it's marked if and only if one is below its discard thickness, or the line
  through its last two inspections is below it by the next lift (or by today, if that's later). No part
  is called sound without readings from two days. Finding a part's readings, leaving out those that are
  struck out, and finding today's date are only tested.
- Given its parts' verdicts, a mooring needs work if and only if a part is marked or missing, none is
  listed or the lift has passed. It's called sound only if every part is.
- Looking up two moorings' parts never finds the same part on both. Fitting a part into a position
  succeeds only if it hasn't moved since the deckhand saw it, and then it's there.
- No call can do any of these, and each is also checked as a change is saved:
  - delete a part or a reading, move a reading to another part, or enter one in someone else's name
  - change a reading, other than to strike it out as its author or a harbormaster
  - change the logbook, or move a part without a new entry about it. The entry's words are only tested.
  - fit a scrapped part, or one of the wrong kind or with too low a discard thickness for its position
  - let a deckhand change a mooring, a part's tag or its thicknesses, or remove a position

## What's checked on every save, but not proved
A position holds one part, and tags and moorings' names are unique. A worn-out part isn't fitted. No
reading is dated in the future.

## What's only tested
Everything that the screens show, including the charts, the "good until" dates and the work list. That
strangers see nothing, and that deckhands can't see email addresses. Deckhands who act at once, screens
that are out of date, lost replies, crashes and failing disks. test/large_harbor.mjs runs the built
server with 300 moorings and 18,000 readings.

## Finding your way
- share/ has the arithmetic, which both sides use. Start with wear.stet.
- src/ is the server. state.stet has the saved data and its rules, and fitting.stet moves parts.
- site/src/ is the page, which starts in app.stet.
- No table is private, since the whole crew sees the same harbor. Email addresses aren't in its tables.

The page uses Stet's look, data tables, sortable list, dialogs, tabs, menus, combobox, toasts and tooltips.
The charts are drawn by hand, as Stet has no part for them. It leaves out these:
- extra/data_table for a mooring's parts and the inspection sheet. One is a drawing that runs unbroken from
  row to row, and the other is a form that's saved all at once.
- extra/zoomable, since a chart has a point or two a year, and fits on a phone.
- widgets/shortcuts, since it's mostly used on a phone on deck.

## Putting it online
Stet's pages are experimental.

For a hosting service, run `stet release --verify --target x86_64-linux-gnu` and then `stet deploy docker`, which adds a Dockerfile and out/backup. Ship everything in out/, and give it these settings. `stet doc DEPLOY BACKUPS` has the rest.
- HOST=0.0.0.0 serves other machines, and PORT is 8080 by default. HOSTS lists the names that people call it by, separated by commas, such as moorings.example.com or a router's nas.lan or nas.fritz.box. The server refuses any other, apart from an address or a local name such as localhost.
- STET_BEHIND_PROXY=https says that a proxy in front of it handles TLS. With no proxy, as on a local network, set it to `none`. Passwords and cookies then travel unencrypted.
- DATA is the folder that it saves in, which has to be on a disk that lasts. After the first start, set DATA_THERE=1, so that it won't start empty if that disk is missing. Back it up with `out/backup --from FOLDER --to NEW_FOLDER`, and never with cp.
- ADMIN_EMAIL and ADMIN_PASSWORD add an admin. Use an address that's yours, since its mail can reset the password. If no admin can sign in, a new address adds another.
- SMTP is the mail relay's HOST:PORT, and SMTP_LOGIN is user:password@HOST if it needs a login. MAIL_FROM is the sender's address, and SITE_URL is where a mail's links lead.
- TZ is the harbor's time zone, such as Europe/Oslo, which decides what day it is.
