# Reviews

## 2027-01-09, after merging was added (40ecc77)
I read the code and the claims, and tried the built server, by its calls and in Chromium, and a few scenes:
- Visitors, a developer on People, an account that's disabled under an open question, repeated invitations, and restarts with another ADMIN_EMAIL.
- Sixty rounds of opposite merges racing a new workaround, and eight kills during or just after a merge of 20,000 workarounds. Each merge was whole or absent.
- A teammate's merge, rename or new fixes under an open form or a saved draft. Double clicks, a repeated Enter, Back and reloads.
- Odd versions, links, library names, locations and addresses, and a merge's question on a phone.
- 300 libraries, 3,000 bugs and 5,000 workarounds, where the slowest screen took about a second.

The server broke none of NOTES.md's numbered rules. The bugs are in what the page says and sends.

### Bugs, worst first
Each starts with react at 18.2, and its bugs A with the fix 18.3, B with no fix, and C with the fix 18.1.

1. **After a merge, a workaround's form tells you to drop a bug that's still there, and the workaround is then "Ready to remove".**
   - Input: Ann fills in "Record a workaround" with B and C, and leaves it as a draft. Bo merges B into A. Ann comes back, presses "Record workaround", and does as it says.
   - Right: the workaround has A and C, and "Needs an upgrade", or at least Ann is told that B is now A. A merge says that they're one bug, and it isn't fixed in 18.2.
   - Seen: B's chip reads "A deleted bug", and the refusal is "One of those bugs has just been deleted. Take it off the list." Nothing names B, A or a merge. With the chip off, the workaround is saved with only C, and its screen says "Ready to remove … Take it out of the code".
   - An edit does it too. W-1 has only B, and Ann adds C in its form while Bo merges. She's asked "Keep mine" or "Use theirs", without being shown theirs. "Keep mine" leads to the same refusal, and W-1 loses the A that the merge gave it.
2. **A bug that's recorded on a library's screen goes into a new library if that one has just been renamed.**
   - Input: on react's screen, Ann presses "Record a bug", and types the summary D and the fix 18.0, leaving Library as it's filled in. A maintainer renames react to react-dom. Ann presses "Record bug".
   - Right: D is in the library whose screen she's on, and is fixed for us, or she's told of the rename first, as she is when she edits a bug.
   - Seen: the dialog closes with no message, and D isn't on the screen. It's in a second library, "react", which has no version. A workaround that has only D "Needs an upgrade", though we use 18.2.
3. **The heading over a workaround's code is cut at the location's first colon.** This only affects how it looks.
   - Input: a workaround with some code, at `https://git.example/app/blob/main/a.ts#L40` or `C:\src\app.cs:12`.
   - Right: the location without its line number, as for `src/app.ts:40`.
   - Seen: the headings are "https" and "C".

### For the owner to decide
README.md or NOTES.md names each of these gaps. I tried them, and each could hurt a user.
- **Two copies of a bug can't be merged either way if each has a removed workaround.** The ticket lists no such refusal. To get past it, someone has to mark a workaround as put back when it isn't, and remove it again. Its record then has the new remover and date, and no commit unless that's typed again. The history keeps the old ones. If the kept bug isn't fixed for us, it can't be marked as removed again at all.
- **A downgrade's question misses a removal that's made while it's open.** It said that 2 would be needed again, and 3 were. The overview then listed all 3.
- **A developer can clear "Needed again" without a maintainer,** by changing the bug's fix to 0. The history says who did.
- **One developer can take the main screens down.** After 700 more workarounds with 50 of the largest bugs each, the overview said only "Something went wrong."
- **A very large merge is refused in the store's words.** For 1,700 workarounds with the longest notes and code, the reason was "a change can write at most 67108864 bytes (max_change_bytes)…". Nothing changed.
- **Someone can pass for a teammate in the history.** Bo became "аnn", with a Cyrillic "а", beside "ann". A name that's just U+3164, which shows as a blank, was accepted too.
- **One issue can be recorded three times in a library,** with links that end in `/1`, `/1/` and `/1#c`. Its fix may then be noted on only one of them.

## 2027-01-09, a second look at the same code (08b3c8a)
I looked where the review above didn't, with the built server and Chromium. Its three bugs are still open, since no code has changed.
- README.md's steps for starting the app. Invitations that are resent, disabled or reused, odd addresses, a mail relay that's down across a kill, and a change of role, password or user under an open screen.
- The keyboard in each picker and in the planner, double clicks on rows that move, slow and offline saves, old drafts, two tabs, and Back after signing out.
- The tables' searches and filters with odd names, bad addresses, markup in text, and a phone's dialogs.
- Three random registers with pre-releases, ended fixes and very large numbers. Their counts, suggestions, previews, removals and history agreed with a model of my own in about 1,200 comparisons.
- A data file that's cut short, altered, missing or behind a link, and a second server on it. The server either had everything or refused to start.
- History's first page after 40 changes to 200,000 workarounds, which the server still sent. One library with 2,000 fixes and 2,000 workarounds, where its screen took 2.4 seconds and each key in the planner took one.

The server broke none of NOTES.md's numbered rules.

### Bugs, worst first
Those that name react start with it at 18.2.

1. **Enter in "Bugs behind it" saves the workaround without the bug that was being typed, and it's then "Ready to remove".**
   - Input: react has "Ids repeat", with the fix 18.1, and "Fallback flickers", with none. In "Record a workaround", Ann fills in the first two fields. Under "Bugs behind it" she types `ids` and Enter, which adds the first bug. She types `flikers`, a slip for the second, and Enter again.
   - Right: she stays on the form, with her search. Enter there is how a bug is picked, and she hasn't finished saying what the workaround needs.
   - Seen: while the list says "No recorded bug matches", Enter records W-1 with only "Ids repeat". Its screen says "Ready to remove … Take it out of the code", and nothing says that her text was dropped. The form that edits a workaround is submitted in the same way.
2. **When the app is started as README.md says, an invitation's link opens a blank page.**
   - Input: in a fresh clone, run README.md's command, which ends in `stet run --watch`. Sign in at http://127.0.0.1:8081, invite someone from People, and open the link that's printed in the terminal.
   - Right: "Choose a password". README.md gives that link as the way for everyone else to join.
   - Seen: the link is `http://127.0.0.1:8080/reset#…`, and its page is empty, with no message. It works if 8080 is changed to 8081 by hand, or if the app is started without `--watch`.
3. **The planner drops a typed space, so `18 3` becomes version 183.**
   - Input: W-1 has one react bug, with the fix 19.0. In the planner, a maintainer types `18 3` a key at a time, as a slip for 18.3.
   - Right: it's marked as mistyped, and can't be recorded. That's what happens when the same text is pasted there, or typed on the library's screen.
   - Seen: the field holds `183`, with no mistake shown, and the preview says "Frees 1 workaround". The question says "react 18.2 → 183", and once it's accepted W-1 is "Ready to remove".
4. **Some long names and versions don't fit on a phone,** though README.md says that long names do. This only affects how it looks.
   - Input: at 390 pixels wide, open the screen of a library whose name is 100 letters and whose version is `1.123456789.123456789.123456789.12345678`, with a fix as long, and press "Rename". Or press "Delete library" for `Microsoft.EntityFrameworkCore.SqlServer`.
   - Right: the text wraps, as the screen's own heading does.
   - Seen: the screen is 434 pixels wide, and the heading of "Rename" runs to about three times its dialog's width. The question about deleting overflows by 10 pixels.

### For the owner to decide
I tried each of these, and each could hurt a user. README.md or NOTES.md names the gap behind all but the last.
- **The history doesn't say which bug was taken off a workaround.** Bo took the unfixed one off, which made it "Ready to remove". The entry was only "changed the bugs behind W-4", with no bug's name and no "freed", so it can't be undone from the history.
- **One stray press of "Mark as put back" clears "Needed again", and can't be undone.** It asks no question. The workaround was then listed as in the code, and marking it as removed again was refused, since its bug isn't fixed.
- **Some common versions can't be entered:** `1.1.1w`, `3.13.0a1`, `7.1.0.rc1`, `2.9.0.post0` and `5.3.9.RELEASE` were all refused. A team on 1.1.1k that leaves the letters off is told that a workaround for a bug fixed in 1.1.1w is "Ready to remove".
- **A disabled maintainer's invitations still work.** One invited a second address as a maintainer, and was then disabled. That link still set a password, and the new account disabled the first maintainer. People lists the invitation, but not who sent it.
