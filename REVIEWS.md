# Reviews

## January 9, 2027, at aa1bd06
### What I tried
I read the server, the page and the claims, and then used the built server, by its calls and in Chromium.
- Eight callers swapped, fitted, measured, raised and signed off at random, with a `kill -9` halfway. No call
  got a 500, no part was on two moorings, and no reading was lost or doubled. Every mooring and part still drew.
- A stranger's calls, inviting or withdrawing someone who has joined, ADMIN_EMAIL set to a member's address,
  time zones, a clock that's set back, odd dates and figures, and tags that look like formulas.
- Swaps, raisings and replacements behind an open sheet or dialog, with reloads and Back. No figure went to
  the wrong part, and no swap moved a part that the dialog hadn't named.
- 500 moorings of six parts, with 300 spares. The slowest screen, the work list, took a second.

I found no wrong verdict from the server, and no way to break either of the swap's two rules.

### Bugs, worst first
1. **The sheet gives no verdict or warning for a figure with a decimal comma, though it saves it.**
   - Input: the browser's language is Norwegian or German (nb-NO, de-DE). A 19 mm chain, discarded below 14.0,
     read 18.0 on January 1, 2025 and 16.5 a year later. Its lift is January 1, 2028. On its sheet, type `13,5`,
     `14,5` or `17,5`, and save.
   - Right: what `13.5`, `14.5` and `17.5` show as they're typed. That's "Replace: worn out", "Replace: won't
     last", and for the third, also "It read thicker than the time before… Measure it again." NOTES.md says that
     every preview judges a part alike, and that the sheet warns of a thicker reading.
   - Seen: nothing appears beside the figure, and it's saved as 13.5, 14.5 or 17.5. A whole number such as `17`
     does get its verdict, so the blank looks like no trouble. The mark only shows once the sheet is saved.
   - The two also disagree the other way round. In English, `17.50` gets a verdict, and the save refuses it.
2. **A deckhand can take another's name by adding characters that don't show.**
   - Input: Dee and Bo are deckhands, and Bo has scrapped a part. Under Account, Bo changes his name to `Dee`
     followed by U+2800 (a braille blank), or to U+202E, `eeD`, U+202C (which is drawn right to left).
   - Right: "Someone else in the crew has that name.", as he gets for `Dee` and U+200B. NOTES.md says that nobody
     can take someone else's name, and that characters which don't show make no difference.
   - Seen: both are accepted, and the logbook then says that **Dee** moved the part to the scrap heap. The first
     leaves a wider space after the name, and the second looks exactly like hers. The change of name is logged.
     A tag that's taken is also accepted again with U+2800 after it.
3. **A mooring says "no wear has been measured yet" of a chain that has worn to its limit.**
   - Input: its one part, discarded below 14.0, read 18.0 on October 11, 2025, 14.0 a year later, and 14.0 today.
   - Right: words that are true, since 4 mm of wear has been measured. README.md allows the verdict of "Sound".
   - Seen: "Good until: Unknown, no wear has been measured yet".

### For the owner to decide
Each of these follows a written rule, or comes with a notice, but could hurt someone. I saw each one.
1. **One more reading, 90 days on, can clear a mark.** README.md names equal readings, and nearly equal ones do
   it too. A chain that read 18.0 and then 15.0 a year later won't last past February 9, 2027. It reads 14.9
   today, 90 days after that, and is "Sound" until March 2029. The chain in bug 3 is "Sound" for any lift.
2. **Time ashore that wasn't entered on its day hides wear.** A chain read 18.0 in January 2024 and 15.5 a year
   later, lay ashore for two years with no move entered, and reads 15.4 today. It's good until 2055.
3. **A sheet's figures don't always come back, and a worn-out part can then be offered as sound.** Type 13.5 for
   C-1 and 18 for C-2. If you leave by a link and return by "Enter readings", the sheet is empty. If someone puts
   C-1 in the store and your page reloads, its row is gone too. A notice quotes the bare figures, with no tags.
   Unless the 13.5 is entered again on C-1's own screen, the work list offers C-1 as a spare.
4. **A part with too few readings never comes onto the work list by age.** A chain that was read once, at 15.3
   in January 2020, is "Can't project yet" with a lift in 2031, and needs no work. So is one that was never read.
5. **Removing a mooring puts its signed-off lifts out of reach.** They stay in the data, but no screen shows
   them. The question that's asked first only says that its parts go to the store.
6. **A deckhand can clear their own "worn out".** Dee entered 13.5, struck it out, entered 18.5 and signed off.
   The lift's record says 18.5 and "Sound". Only the part's screen, the logbook and the spreadsheet show the 13.5.
7. **A change of name rewrites who did what.** Old logbook entries show their author's present name, and a
   Cyrillic "е" makes "Dеe" a free one. That has the effect of bug 2, and NOTES.md allows it.
8. **The work list's choice of spares can be wasteful.** "Lightest" goes by discard thickness alone, so with both
   discarded below 14.0, it offered a 25 mm ring for a 19 mm job, and left a 19 mm one. It also gave a new ring
   to a job that a used one would do, and then said to order one for a later job that only the new one suited.
9. **A heavier part can't be swapped with a lighter one** if its position lists the higher discard thickness.
   That's the open question in NOTES.md. The refusal says why, so I saw no harm in it beyond the inconvenience.
