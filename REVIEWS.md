# Reviews

## 2027-01-09, after merging was added (40ecc77)
I read the code and the claims, and tried the built server, by its calls and in Chromium, and a few scenes:
- Visitors, a developer on People, an account that's disabled under an open question, repeated invitations, and restarts with another ADMIN_EMAIL.
- Sixty rounds of opposite merges racing a new workaround, and eight kills during or just after a merge of 20,000 workarounds. Each merge was whole or absent.
- A teammate's merge, rename or new fixes under an open form or a saved draft. Double clicks, a repeated Enter, Back and reloads.
- Odd versions, links, library names, locations and addresses, and a merge's question on a phone.
- 300 libraries, 3,000 bugs and 5,000 workarounds, where the slowest screen took about a second.

The server broke none of NOTES.md's numbered rules. The bugs are in what the page says and sends.

### Bugs, worst first
Each starts with react at 18.2, and its bugs A with the fix 18.3, B with no fix, and C with the fix 18.1.

1. **After a merge, a workaround's form tells you to drop a bug that's still there, and the workaround is then "Ready to remove".**
   - Input: Ann fills in "Record a workaround" with B and C, and leaves it as a draft. Bo merges B into A. Ann comes back, presses "Record workaround", and does as it says.
   - Right: the workaround has A and C, and "Needs an upgrade", or at least Ann is told that B is now A. A merge says that they're one bug, and it isn't fixed in 18.2.
   - Seen: B's chip reads "A deleted bug", and the refusal is "One of those bugs has just been deleted. Take it off the list." Nothing names B, A or a merge. With the chip off, the workaround is saved with only C, and its screen says "Ready to remove … Take it out of the code".
   - An edit does it too. W-1 has only B, and Ann adds C in its form while Bo merges. She's asked "Keep mine" or "Use theirs", without being shown theirs. "Keep mine" leads to the same refusal, and W-1 loses the A that the merge gave it.
2. **A bug that's recorded on a library's screen goes into a new library if that one has just been renamed.**
   - Input: on react's screen, Ann presses "Record a bug", and types the summary D and the fix 18.0, leaving Library as it's filled in. A maintainer renames react to react-dom. Ann presses "Record bug".
   - Right: D is in the library whose screen she's on, and is fixed for us, or she's told of the rename first, as she is when she edits a bug.
   - Seen: the dialog closes with no message, and D isn't on the screen. It's in a second library, "react", which has no version. A workaround that has only D "Needs an upgrade", though we use 18.2.
3. **The heading over a workaround's code is cut at the location's first colon.** This only affects how it looks.
   - Input: a workaround with some code, at `https://git.example/app/blob/main/a.ts#L40` or `C:\src\app.cs:12`.
   - Right: the location without its line number, as for `src/app.ts:40`.
   - Seen: the headings are "https" and "C".

### For the owner to decide
README.md or NOTES.md names each of these gaps. I tried them, and each could hurt a user.
- **Two copies of a bug can't be merged either way if each has a removed workaround.** The ticket lists no such refusal. To get past it, someone has to mark a workaround as put back when it isn't, and remove it again. Its record then has the new remover and date, and no commit unless that's typed again. The history keeps the old ones. If the kept bug isn't fixed for us, it can't be marked as removed again at all.
- **A downgrade's question misses a removal that's made while it's open.** It said that 2 would be needed again, and 3 were. The overview then listed all 3.
- **A developer can clear "Needed again" without a maintainer,** by changing the bug's fix to 0. The history says who did.
- **One developer can take the main screens down.** After 700 more workarounds with 50 of the largest bugs each, the overview said only "Something went wrong."
- **A very large merge is refused in the store's words.** For 1,700 workarounds with the longest notes and code, the reason was "a change can write at most 67108864 bytes (max_change_bytes)…". Nothing changed.
- **Someone can pass for a teammate in the history.** Bo became "аnn", with a Cyrillic "а", beside "ann". A name that's just U+3164, which shows as a blank, was accepted too.
- **One issue can be recorded three times in a library,** with links that end in `/1`, `/1/` and `/1#c`. Its fix may then be noted on only one of them.
