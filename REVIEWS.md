# Reviews

## January 9, 2027, at aa1bd06
### What I tried
I read the server, the page and the claims, and then used the built server, by its calls and in Chromium.
- Eight callers swapped, fitted, measured, raised and signed off at random, with a `kill -9` halfway. No call
  got a 500, no part was on two moorings, and no reading was lost or doubled. Every mooring and part still drew.
- A stranger's calls, inviting or withdrawing someone who has joined, ADMIN_EMAIL set to a member's address,
  time zones, a clock that's set back, odd dates and figures, and tags that look like formulas.
- Swaps, raisings and replacements behind an open sheet or dialog, with reloads and Back. No figure went to
  the wrong part, and no swap moved a part that the dialog hadn't named.
- 500 moorings of six parts, with 300 spares. The slowest screen, the work list, took a second.

I found no wrong verdict from the server, and no way to break either of the swap's two rules.

### Bugs, worst first
1. **The sheet gives no verdict or warning for a figure with a decimal comma, though it saves it.**
   - Input: the browser's language is Norwegian or German (nb-NO, de-DE). A 19 mm chain, discarded below 14.0,
     read 18.0 on January 1, 2025 and 16.5 a year later. Its lift is January 1, 2028. On its sheet, type `13,5`,
     `14,5` or `17,5`, and save.
   - Right: what `13.5`, `14.5` and `17.5` show as they're typed. That's "Replace: worn out", "Replace: won't
     last", and for the third, also "It read thicker than the time before… Measure it again." NOTES.md says that
     every preview judges a part alike, and that the sheet warns of a thicker reading.
   - Seen: nothing appears beside the figure, and it's saved as 13.5, 14.5 or 17.5. A whole number such as `17`
     does get its verdict, so the blank looks like no trouble. The mark only shows once the sheet is saved.
   - The two also disagree the other way round. In English, `17.50` gets a verdict, and the save refuses it.
2. **A deckhand can take another's name by adding characters that don't show.**
   - Input: Dee and Bo are deckhands, and Bo has scrapped a part. Under Account, Bo changes his name to `Dee`
     followed by U+2800 (a braille blank), or to U+202E, `eeD`, U+202C (which is drawn right to left).
   - Right: "Someone else in the crew has that name.", as he gets for `Dee` and U+200B. NOTES.md says that nobody
     can take someone else's name, and that characters which don't show make no difference.
   - Seen: both are accepted, and the logbook then says that **Dee** moved the part to the scrap heap. The first
     leaves a wider space after the name, and the second looks exactly like hers. The change of name is logged.
     A tag that's taken is also accepted again with U+2800 after it.
3. **A mooring says "no wear has been measured yet" of a chain that has worn to its limit.**
   - Input: its one part, discarded below 14.0, read 18.0 on October 11, 2025, 14.0 a year later, and 14.0 today.
   - Right: words that are true, since 4 mm of wear has been measured. README.md allows the verdict of "Sound".
   - Seen: "Good until: Unknown, no wear has been measured yet".

### For the owner to decide
Each of these follows a written rule, or comes with a notice, but could hurt someone. I saw each one.
1. **One more reading, 90 days on, can clear a mark.** README.md names equal readings, and nearly equal ones do
   it too. A chain that read 18.0 and then 15.0 a year later won't last past February 9, 2027. It reads 14.9
   today, 90 days after that, and is "Sound" until March 2029. The chain in bug 3 is "Sound" for any lift.
2. **Time ashore that wasn't entered on its day hides wear.** A chain read 18.0 in January 2024 and 15.5 a year
   later, lay ashore for two years with no move entered, and reads 15.4 today. It's good until 2055.
3. **A sheet's figures don't always come back, and a worn-out part can then be offered as sound.** Type 13.5 for
   C-1 and 18 for C-2. If you leave by a link and return by "Enter readings", the sheet is empty. If someone puts
   C-1 in the store and your page reloads, its row is gone too. A notice quotes the bare figures, with no tags.
   Unless the 13.5 is entered again on C-1's own screen, the work list offers C-1 as a spare.
4. **A part with too few readings never comes onto the work list by age.** A chain that was read once, at 15.3
   in January 2020, is "Can't project yet" with a lift in 2031, and needs no work. So is one that was never read.
5. **Removing a mooring puts its signed-off lifts out of reach.** They stay in the data, but no screen shows
   them. The question that's asked first only says that its parts go to the store.
6. **A deckhand can clear their own "worn out".** Dee entered 13.5, struck it out, entered 18.5 and signed off.
   The lift's record says 18.5 and "Sound". Only the part's screen, the logbook and the spreadsheet show the 13.5.
7. **A change of name rewrites who did what.** Old logbook entries show their author's present name, and a
   Cyrillic "е" makes "Dеe" a free one. That has the effect of bug 2, and NOTES.md allows it.
8. **The work list's choice of spares can be wasteful.** "Lightest" goes by discard thickness alone, so with both
   discarded below 14.0, it offered a 25 mm ring for a 19 mm job, and left a 19 mm one. It also gave a new ring
   to a job that a used one would do, and then said to order one for a later job that only the new one suited.
9. **A heavier part can't be swapped with a lighter one** if its position lists the higher discard thickness.
   That's the open question in NOTES.md. The refusal says why, so I saw no harm in it beyond the inconvenience.

## January 9, 2027, a second review, at fa1e7b4
The code is the same as for the review above, so its three bugs are still open. I looked where it didn't.

### What I tried
I read the server and the page, and then used the built server, by its calls and in Chromium.
- Slow and lost connections, a real midnight, a session that ends, and a server that's killed during a save.
- Two people editing one mooring or part, and removing a mooring behind an open sheet.
- Invitations that are withdrawn, disabled or outranked, two admins demoting each other at once, and mail that
  isn't set up or whose relay is down.
- Data from two earlier releases (cbe8b13 and 0d4a904), which then took swaps, moves and a lift. A log that's
  cut short, and a second server on the same data, were both refused.
- The printed work list, the screens at a phone's width, the spreadsheet, the tables' search and sorting, and
  the logbook's pages.
- 1,000 moorings, 14,000 parts and 184,000 readings. No query took over a quarter of a second, and the three
  lists each opened within two seconds.

I found no wrong verdict for the readings that were saved, and no part on two moorings.

### Bugs, worst first
1. **Removing a mooring loses the figures on its open sheet, and a worn-out part is then offered as sound.**
   - Input: A1 isn't on deck. Its C-1 is a 19 mm chain, discarded below 14.0, which read 18.0 on January 1, 2025
     and 17.5 a year later. Dee types 13.5 for it on A1's sheet. Before she saves, the harbormaster removes A1.
     B2 has a gap for such a chain.
   - Right: she can still save the 13.5, and C-1 is then worn out. NOTES.md says that if a part is taken off while
     its figure is on an open sheet, the figure is still saved with it, and removal sends the parts to the store.
   - Seen: with no action of hers, the sheet gives way to "That mooring isn't in the harbor's list." A notice quotes
     the date and "13.5", with no tag, and nothing is saved. The work list says "Take C-1 from the store" for B2,
     whose dialog calls it "Sound". Unlike case 3 above, this takes no reload or link.
2. **A figure that's typed with no signal is dated the day on which the page last had one.**
   - Input: Dee opens A1's sheet on January 8, and then loses her connection. On January 9, Bo raises A1 and Dee
     types 17.5, leaving the day as it is. Her connection comes back, and she saves.
   - Right: a reading for January 9. NOTES.md says that readings are dated the day that their form's first figure
     was typed, unless another is chosen. That's what she gets if she stays connected.
   - Seen: the day stays at January 8, even once the page has caught up, and the reading is saved for that day.
     Her sign-off is refused with "C-1 has no reading from Jan 9, 2027 or later." While she's offline the page
     says that it couldn't be brought up to date, but nothing points to the day. "Add a reading" does the same.
3. **Until they've heard from the server, two dialogs say that spares and moorings don't exist.**
   - Input: the store has S-1, which suits A1's Riser, and there's a mooring B2. Open A1's screen, and then go
     offline, or onto a connection that takes three seconds. Press Replace and then "From the store". Or choose
     "Move to a mooring", and type `B2`.
   - Right: S-1 and B2, or words that say the list hasn't come yet.
   - Seen: "From the store (0)" with "Nothing in the store suits this position.", and "No mooring or boat has that
     name." There's no notice at first. Offline, a general one follows, and the words about the store stay beside it.

### For the owner to decide
None of these breaks a written rule, but each could hurt someone. I saw each one.
1. **A spare only has to last until the lift at which it's fitted.** A1's lift was due on January 5, and its chain
   is worn out. The work list says to take S-2, which last read 14.1 and is good until January 27. The dialog calls
   it "Sound", and "To order" lists nothing. Once A1 is raised, with the crew out on the water, the job says "None in
   the store". Only the coming lifts' total, which takes off no spares, had counted a chain.
2. **On one mooring, spares go from the buoy down, and not by need.** With one in the store, a Riser that's good
   until September gets it, and the Tail below, which measured 13.0 today, gets "None in the store".
3. **Typing a mooring's exact name and pressing Enter can choose another.** `B2` chooses AB2, and `7` chooses
   mooring 2 if its boat is "Pilot 7". The dialog does show the name that it chose. For someone who doesn't notice,
   the part goes to that mooring, and the sound part that's there is scrapped, as that's the default.
4. **An admin who's been disabled can come back by an invitation that they sent earlier.** Eve invites a second
   address of hers as an admin, and is then disabled. The link still works, and the new account can disable the admin
   who disabled her. Crew lists it as "Invited" beforehand, but not by whom, and the logbook has none of this.
5. **One old reading that's a little low can condemn a chain that isn't wearing.** It read 19.0 in January 2021
   and 18.0 a year later, and then 18.2 or 18.1 in each of five years, the last today. Its mooring is "Unsafe now",
   and the work list says that it's "projected to be below 14.0 mm already". That's the steady line's rule.
6. **A coming lift with a gap says "Nothing to order so far."** Scrapping its worn-out chain takes that chain out
   of the coming lifts' total. The gap is still under "To order", so the same page says both.
7. **The spreadsheet writes the tag C-1 as `'C-1`.** That keeps tags from being read as dates or numbers. But
   `stet doc csv.Writer.for_people` says that Excel shows the apostrophe, so an insurer's copy won't match the tags.
