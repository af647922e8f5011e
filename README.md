# Workarounds We Can Remove

This web app keeps a team's register of temporary hacks, and of the bugs in outside libraries that forced them. It tells you which hacks can go when a library is upgraded, so that they don't stay in the code for ever. It's written in Stet.

Developers record each workaround with the bugs behind it, and note the versions that fix each bug. A fix can have an end, as a backport does. A maintainer records the versions that the team really uses, and anyone can preview an upgrade first. The overview lists the workarounds that are ready to remove, and raises a removed one again if its bug comes back. A bug that was recorded twice can be merged into its other copy. NOTES.md has the rules.

## Using it
This example takes one workaround from being recorded to being removed.

1. **Start the app** from this folder. It saves what you enter in data/.

       ADMIN_EMAIL=you@example.com ADMIN_PASSWORD=a-long-password stet run

   Once it's listening, open http://127.0.0.1:8080 and sign in with that address and password. You're the first maintainer.
2. **Invite a teammate.** On People, enter the name `Ann` and the email address `ann@example.com`, and press "Invite". Until mail is set up, the invitation is printed in the terminal, on the lines that say `mail:`. Open its link in a private window, choose a password, and sign in there as Ann.
3. **Record a workaround,** as Ann. Press "Record a workaround". Enter `Delay the skeleton` under "What it does", and `web/Skeleton.tsx` under "Where it is". Press "New bug", enter the library `react`, `Fallback flickers` under "What goes wrong" and `18.3` under "Fixed in version", and press "Record bug". Then press "Record workaround". It becomes W-1, which "Needs an upgrade".
4. **Record the version in use,** as yourself, since only a maintainer can. On Planner, type `18.2` beside react, and press "Record as in use" and then "Record". The overview now suggests "react 18.2 → 18.3", which frees one workaround.
5. **Preview the upgrade, and record it.** Press "Preview" beside that suggestion. The planner says "Frees 1 workaround", and nothing has changed yet. Once your code really uses 18.3, press "Record as in use" and then "Record". The overview lists W-1 under "Ready to remove".
6. **Mark the workaround as removed,** as Ann, once she has taken it out of the code. On the overview, press "Mark as removed" and then "Yes, it's removed". If you later record 18.2 again, W-1 comes back under "Needed again".

## Limits
- The app takes people's word for it that code was removed, and for which versions are in use. It doesn't read a repository or a lock file.
- Any teammate can make a workaround ready, or clear "Needed again", by changing a bug's fixes. The history says who did.
- The history doesn't name a bug that's taken off a workaround, or say that this made the workaround ready.
- "Mark as put back" asks no question. It can't be undone while the workaround is still needed.
- Versions such as 1.1.1w, 3.13.0a1 and 5.3.9.RELEASE are refused. Leaving the letters off can make a workaround seem ready when it isn't.
- The question before versions are recorded doesn't count a workaround that's removed while it's open. The overview then raises that one too.
- Two copies of a bug can't be merged either way if each is behind a removed workaround. The workarounds of one copy have to be marked as put back first.
- Two links that differ only by a trailing slash or a # part count as different, so one issue can be recorded twice.
- Nothing stops a name that's disguised on purpose, as with a Cyrillic "А", or that's wholly invisible. People shows a maintainer the address behind each name.
- The heading over a workaround's code stops at the location's first colon, so for a web address it's just "https".
- On a phone, the longest names and versions overflow on a library's screen and in its dialogs.

## What's proved
`stet prove` proves what's in the two lists below, within these bounds:
- The proofs cover the server and the functions in share/. They don't cover what the page draws or sends.
- They take Stet's word for its store and for who is signed in. They say nothing of a call that panics, never ends or is too large to save (see "How large it can get").
- "Fixed" means that a bug has a recorded fix that covers the version in use.

**These hold for every change to the data,** including kinds that are added later:
- A workaround is only marked as removed when all of its bugs are fixed at that moment, and it keeps all of those bugs.
- No bug is saved with more than ten fixes, a fix that covers nothing, or two that cover a common version.
- Only a maintainer sets a version in use, or renames or deletes a library.
- A removed workaround can't be edited or deleted until it's put back. Only its author or a maintainer deletes any other.
- A library isn't deleted while it has a bug, nor a bug while a workaround has it.
- A merge is only noted as its duplicate is deleted, and the note is never changed.
- The number of a deleted workaround, bug or library is never given to another.
- Each change to a workaround raises its revision, a counter by which an old screen is noticed.
- A workaround, a removal, an invitation and an entry in the history are saved under the account that made them, and no entry is ever changed.
- Nobody is given a name that the app counts as a teammate's, and no library one that it counts as another's. A pair from an earlier release stays.

**These hold for the app as it is today:**
- **The list** has every workaround once, with its bugs and their versions as they're saved.
- **A workaround's status** is "Ready to remove" exactly when it's in the code and all of its bugs are fixed. It's "Needed again" exactly when it was removed and one isn't, and the count of those is exact. One that's in the code and still needed is "Needs an upgrade" exactly when each of its libraries has a version, no older than ours, that fixes all of its bugs there.
- **A removal** is accepted exactly when the workaround is in the code, all of its bugs are fixed, and it hasn't changed since the person saw it. Putting one back is accepted exactly when it's removed and hasn't changed. Each then takes effect, and changes no library, bug or other workaround.
- **A merge** is accepted exactly when the two bugs are different, are in one library and are as the person saw them, and no removed workaround has the duplicate. A refused merge changes nothing.
- **After a merge,** the duplicate is gone, and the merge is noted with its two bugs. Each saved workaround that had the duplicate has the kept bug instead, and all of its other bugs. The kept bug and the rest of the register are unchanged.
- **If a workaround is recorded or edited,** it's saved with each bug that the page sent, or the one that the noted merges lead to from it, and with no other.
- **If a bug is saved with a library's number,** it's in that library, whatever name came with it, and no library is listed or changed.
- **New versions** are accepted exactly when a maintainer sends them, no library is in them twice, and those libraries are as the maintainer saw them. All are then recorded, and no other library, bug or workaround changes.
- **A preview** shows just what recording its versions would do to the register as it is at that moment. It lists exactly the workarounds that would be needed again, no longer ready, freed or able to stay removed, for an upgrade or a downgrade.
- **An upgrade that the overview or Libraries suggests** never brings back a removed or a ready workaround. Those that other screens offer can.
- **Versions** are ordered by the first number that differs. A fix covers just the versions from its own up to, but not including, its end. An end such as 5.0 also leaves out 5.0-rc.1.

## What's only tested
`stet test` runs the tests. They need Node 22.15 or later, and some need Chromium. `--scripts` adds those in test/, one of which needs Python 3.

**The server also checks these as it runs.** A workaround has from 1 to 50 bugs, only a maintainer sets someone else's name, and no change leaves an invitation whose recorded sender is disabled or demoted. When it first starts on an earlier release's data, it checks those bugs' fixes too.

**Nothing but the tests checks the rest:**
- **The server** agrees with a plain model of the brief. Three people add, edit, move, merge and delete rows in generated steps, from fresh screens and old ones, with crashes between. Each pair of 24 overlapping changes is also tried, the second from a screen that missed the first.
- **The page** draws the right figures and lists in the right order, by answers that were worked out by hand, and its buttons send what they should. Each link has an address. Long names fit on a phone, except as "Limits" says.
- **The history** gets an entry for each change, which says what happened.
- **A typed version** is read correctly, and in the same way in each field, whether it's typed or pasted. Alpha, beta and rc come in that order before their release.
- **A bug** has the right status, and its line names the right fix. A valid list of fixes is saved as it was typed, oldest first, and two people's lists are never mixed. The page sends the library that was picked or filled in, and that save is accepted.
- **A valid workaround** is accepted, with its bugs in order. An old screen can't edit or delete one over a teammate's change. Its form isn't saved by Enter in "Bugs behind it", or during a search there.
- **A merge** leaves the kept bug in each list just once and in the right place, and a crash leaves it whole or absent. Its question's count is right, and forms and drafts show the kept bug afterward.
- **The upgrades** that each screen offers, and how many workarounds they free and bring back, agree with trying every version. One is suggested when it should be, and is the smallest that frees the most. The planner lists what would still be needed.
- **Names** that read the same count as one, and a free name is accepted.
- **Visitors and disabled accounts** get nothing, and only maintainers manage people. Only they learn email addresses: scenes are played twice with one address changed, and nobody else may get a different reply.
- **Each invitation's** sender is recorded, a withdrawn one's link fails, and no other is withdrawn. That's compared with a plain model of the team.
- **Data from earlier releases** opens as it was.
- **In a register whose list is too large to send,** People, History, a workaround's own screen and the mutations still get their answers from the built server.
- **The register stays right** when people act at once, and through lost replies, crashes and restarts.

## How large it can get
There's no quota, but the list of workarounds fails once it needs more than the 256 MiB that one request may use. These were measured on the built server:

| Each workaround has | Still listed | Fails by |
|-|-:|-:|
| one bug with one fix, and ordinary names | 220,000 | 240,000 |
| 50 bugs with one fix each, and the longest names and links | 1,400 | 1,500 |
| the same, with ten fixes each and the longest versions | 650 | 700 |

The overview, Workarounds, Bugs, Libraries, each library's screen and the planner then fail, until records are deleted from their own screens. People and History still work. Screens slow down before that: with 600 workarounds of 50 bugs and ten fixes each, those that offer upgrades took about four seconds to open.

A merge is one change to the store, which may write 64 MiB. One that moved 100,000 ordinary workarounds took just over a second. With the longest notes and code, 1,500 were moved, and a merge of 1,700 was refused whole, with the store's own message about its limit.

## Finding your way
- share/ has what both sides use: versions, fixes, where a workaround stands, and previews.
- src/ is the server. Start at state.stet, with access.stet and rules.stet, which says where each of the rules in NOTES.md is enforced. promises.stet and preview_proof.stet are only for proofs, and model.tests plays the server against plain_model.tests. The tables are private to state.stet and its parts, and reading the register takes a signed-in viewer. Rows have no `Private` owner, since the whole team sees them all.
- site/ is the page, and src/scenes/ has its tests. The helpers that tests share are in src/helpers/ and share/helpers.tests.
- package.stet limits what the server and the page can access.

While you work on the code, `stet run --watch` serves the app at http://127.0.0.1:8081 and follows your edits. An invitation's link still says 8080, where the page is then blank or out of date, so change that to 8081.

The page uses Stet's look, data table, code view, combobox, dialogs, toasts and tooltips. It leaves out tabs and menus, since each screen has an address and few enough buttons to show them all, and shortcuts, since no action is repeated often enough to need a key. The planner and People are lists and not data tables, since their rows are controls, with nothing to sort or filter by.

## Putting it online
Stet's pages are experimental. After changing a saved type, run `stet accept`. Take a backup before you replace a release in which a bug had only one fix, bugs couldn't be merged or People didn't say who sent an invitation, since going back to it needs one.

Disabling or demoting a maintainer withdraws their unaccepted invitations. **An invitation that was sent before senders were recorded stays, and its link goes on working.** People shows it with no "Invited by". Withdraw it by hand, or send it again to make it yours. The releases that didn't record senders didn't note their merges either, so a draft that has a bug which one of them merged is refused, as if that bug had been deleted.

For a hosting service, run `stet release --verify --target x86_64-linux-gnu` and then `stet deploy docker`, which adds a Dockerfile and out/backup. Ship everything in out/, and give it these settings. `stet doc DEPLOY BACKUPS` has the rest.
- HOST=0.0.0.0 serves other machines, and PORT is 8080 by default. HOSTS lists the names that people call it by, separated by commas, such as notes.example.com or a router's nas.lan or nas.fritz.box. The server refuses any other, apart from an address or a local name such as localhost.
- STET_BEHIND_PROXY=https says that a proxy in front of it handles TLS. With no proxy, as on a local network, set it to `none`. Passwords and cookies then travel unencrypted.
- DATA is the folder that it saves in, which has to be on a disk that lasts. After the first start, set DATA_THERE=1, so that it won't start empty if that disk is missing. Back it up with `out/backup --from FOLDER --to NEW_FOLDER`, and never with cp.
- ADMIN_EMAIL and ADMIN_PASSWORD add a maintainer, and nobody can sign in to a new server without them. Use an address that's yours, since its mail can reset the password. If no maintainer can sign in, a new address adds another. Any maintainer can demote or disable the others.
- SMTP is the mail relay's HOST:PORT, and SMTP_LOGIN is user:password@HOST if it needs a login. MAIL_FROM is the sender's address, and SITE_URL is where a mail's links lead.
