# Workarounds We Can Remove

A register of a team's temporary hacks and the outside bugs that forced them, written in Stet.

Developers record each workaround with the bugs behind it, and note each bug's fixes. A fix can have an end, as a backport does, or one that a later release undid. A bug that was recorded twice can be merged into its other copy. A maintainer records the versions that the team uses. The overview lists what's ready to remove, and raises a removed workaround again if a downgrade or an upgrade brings its bug back. The planner previews what any set of versions would free or bring back, and has an address that can be sent to a teammate. NOTES.md has the rules.

## Starting it
    ADMIN_EMAIL=you@example.com ADMIN_PASSWORD=a-long-password stet run --watch

Open http://127.0.0.1:8081 and sign in with those, as the first maintainer. Invite the others from People. Until mail is set up, each invitation's link is printed in the terminal. The server also starts with no settings, but nobody can sign in until it has been given those two.

`stet test` runs the tests. They need Node 22.15 or later, as `--watch` does, and some need Chromium. `--scripts` adds those in test/, one of which needs Python 3.

## What's proved, and what's tested
`stet prove` proves what's in the first two lists, within these bounds:
- The proofs cover the server and the functions in share/. What the page draws, and what it sends when someone presses a button, are only tested.
- They take Stet's word for its store and for who is signed in. They say nothing of a call that panics, never ends or is too large to save (see "How large it can get").
- "Fixed" means that a bug has a recorded fix that covers the version in use. Any teammate can change a bug's fixes, or take a bug off a workaround that's in the code, and so make that workaround ready.
- That each change gets an entry in the history, and what the entry says, are only tested.

**For every change to the data,** including kinds that are added later:
- A workaround is only marked as removed when all of its bugs are fixed at that moment, and it keeps all of those bugs.
- No bug is saved with more than ten fixes, a fix that covers nothing, or two that cover a common version. Bugs from an earlier release are checked for that as the server first starts. That any other list of fixes is saved as typed, oldest first, is only tested.
- Only a maintainer sets a version in use, or renames or deletes a library.
- A removed workaround can't be edited or deleted until it's put back. Only its author or a maintainer deletes any other.
- A library isn't deleted while it has a bug, nor a bug while a workaround has it.
- A merge is only noted as its duplicate is deleted, and the note is never changed.
- The number of a deleted workaround, bug or library is never given to another.
- Each change to a workaround raises its revision, a counter by which an old screen is noticed.
- A workaround, a removal, an invitation and an entry in the history are saved under the account that made them, and no entry is ever changed.
- Nobody is given a teammate's name, and no library is given another's, though a pair from an earlier release stays. Which spellings count as one name, and that a free name is accepted, are only tested.

**For the app as it is today:**
- **The list** has every workaround once, with its bugs and their versions as they're saved. Its order is only tested.
- **Statuses.** A workaround is "Ready to remove" exactly when it's in the code and all of its bugs are fixed. It's "Needed again" exactly when it was removed and one isn't, and the count of those is exact. One that's in the code and still needed is "Needs an upgrade" exactly when each of its libraries has a version, no older than ours, that fixes all of its bugs there.
- **A removal** is accepted exactly when the workaround is in the code, all of its bugs are fixed, and it hasn't changed since the person saw it. Putting one back is accepted exactly when it's removed and hasn't changed. Each then takes effect, and changes no library, bug or other workaround. That an old screen can't edit or delete a workaround over a teammate's change is only tested.
- **A merge** is accepted exactly when the two bugs are different, are in one library and are as the person saw them, and no removed workaround has the duplicate. A refused merge changes nothing.
- **After a merge,** the duplicate is gone. Each saved workaround that had it has the kept bug instead, and all of its other bugs. The kept bug and the rest of the register are unchanged. That the kept bug is in each list just once and in the right place, the question's count, and a crash during a merge are only tested.
- **A workaround that's recorded or edited** is saved with each bug that the page sent, or the one that the noted merges lead to from it, and with no other. Each merge is noted with its two bugs. That such a save is accepted, the order of its bugs, and what a form or a draft shows after a merge are only tested.
- **A bug that's saved with a picked library** is in that library, whatever name came with it, and no library is listed or changed. That such a save is accepted, and that the page sends the library that was picked or filled in, are only tested.
- **New versions** are accepted exactly when a maintainer sends them, no library is in them twice, and those libraries are as the maintainer saw them. All are then recorded, and no other library, bug or workaround changes.
- **A preview** shows just what recording its versions would do. It lists exactly the workarounds that would be needed again, no longer ready, freed or able to stay removed, for an upgrade or a downgrade. That holds for the register as it was when the preview was made. A removal or a fix that's noted after the maintainer presses the button isn't in the warning, and doesn't stop the versions being recorded.
- **An upgrade that the overview or Libraries suggests** never brings back a removed or a ready workaround. Those that other screens offer can. That one is suggested when it should be, and is the smallest that frees the most, is only tested.
- **Versions** are ordered by the first number that differs. A fix covers just the versions from its own up to, but not including, its end. An end such as 5.0 also leaves out 5.0-rc.1. Reading a typed version, and that alpha, beta and rc come in that order before their release, are only tested.

**Checked as the server runs,** and tested: a workaround has from 1 to 50 bugs, only a maintainer sets someone else's name, and no change leaves an invitation whose recorded sender is disabled or demoted.

**Only tested:**
- That the server agrees with a plain model of the brief. Three people add, edit, move, merge and delete rows in generated steps, from fresh screens and old ones, with crashes between. Each pair of 24 overlapping changes is also tried, the second from a screen that missed the first.
- The upgrades that each screen offers, and how many they free and bring back, against trying every version. The planner's list of what would still be needed.
- That a workaround's form isn't saved by Enter in "Bugs behind it" or during a search there, with generated keys and clicks.
- That each field reads a version in the same way, typed or pasted, with generated text.
- A bug's own status, and which fix its line names.
- That a register saved when bugs had one fix opens as it was, and that two people's lists of fixes are never mixed.
- That visitors and disabled accounts get nothing, and that only maintainers manage people.
- That each invitation's sender is recorded, that a withdrawn one's link fails, and that no other is withdrawn, against a plain model of the team.
- That only maintainers learn email addresses. Scenes are played twice with one address changed, and nobody else may get a different reply.
- That People, History, a workaround's own screen and the mutations get their answers from the built server when the whole list is too large to send.
- People acting at once, lost replies, crashes and restarts.
- The figures and lists on each screen, against answers worked out by hand. That each link has an address, and that long names fit on a phone.

The app takes people's word for it that code was removed, and for which versions are in use. It doesn't read a repository or a lock file.

## Limits
- Two links that differ only by a trailing slash or a # part count as different, so one issue can be recorded twice.
- Nothing stops a name that's disguised on purpose, as with a Cyrillic "А", or that's wholly invisible. People shows a maintainer the address behind each name.

## How large it can get
There's no quota, but the list of workarounds fails once it needs more than the 256 MiB that one request may use. These were measured on the built server:

| Each workaround has | Still listed | Fails by |
|-|-:|-:|
| one bug with one fix, and ordinary names | 220,000 | 240,000 |
| 50 bugs with one fix each, and the longest names and links | 1,400 | 1,500 |
| the same, with ten fixes each and the longest versions | 650 | 700 |

The overview, Workarounds, Bugs, Libraries, each library's screen and the planner then fail, until records are deleted from their own screens. People and History still work. Screens slow down before that: with 600 workarounds of 50 bugs and ten fixes each, those that offer upgrades took about four seconds to open.

A merge is one change to the store, which may write 64 MiB. One that moved 100,000 ordinary workarounds took just over a second. With the longest notes and code, 1,500 were moved, and a merge of 1,700 was refused whole.

## Finding your way
- share/ has what both sides use: versions, fixes, where a workaround stands, and previews.
- src/ is the server. Start at state.stet, with rules.stet and access.stet. promises.stet and preview_proof.stet are only for proofs, and model.tests plays the server against plain_model.tests. The register's tables are private to that module, and reading one takes a signed-in viewer. Rows have no `Private` owner, since the whole team sees them all.
- site/ is the page, and src/scenes/ has its tests. package.stet limits what the server and the page can access.

The page uses Stet's look, data table, code view, combobox, dialogs, toasts and tooltips. It leaves out tabs and menus, since each screen has an address and few enough buttons to show them all, and shortcuts, since no action is repeated often enough to need a key. The planner and People are lists and not data tables, since their rows are controls, with nothing to sort or filter by.

## Putting it online
Stet's pages are experimental. After changing a saved type, run `stet accept`. Take a backup before you replace a release in which a bug had only one fix, bugs couldn't be merged or People didn't say who sent an invitation, since going back to it needs one.

Disabling or demoting a maintainer withdraws their unaccepted invitations. **An invitation that was sent before senders were recorded stays, and its link goes on working.** People shows it with no "Invited by". Withdraw it by hand, or send it again to make it yours. The releases that didn't record senders didn't note their merges either, so a draft that has a bug which one of them merged is refused, as if that bug had been deleted.

For a hosting service, run `stet release --verify --target x86_64-linux-gnu` and then `stet deploy docker`, which adds a Dockerfile and out/backup. Ship everything in out/, and give it these settings. `stet doc DEPLOY BACKUPS` has the rest.
- HOST=0.0.0.0 serves other machines, and PORT is 8080 by default. HOSTS lists the names that people call it by, separated by commas, such as notes.example.com or a router's nas.lan or nas.fritz.box. The server refuses any other, apart from an address or a local name such as localhost.
- STET_BEHIND_PROXY=https says that a proxy in front of it handles TLS. With no proxy, as on a local network, set it to `none`. Passwords and cookies then travel unencrypted.
- DATA is the folder that it saves in, which has to be on a disk that lasts. After the first start, set DATA_THERE=1, so that it won't start empty if that disk is missing. Back it up with `out/backup --from FOLDER --to NEW_FOLDER`, and never with cp.
- ADMIN_EMAIL and ADMIN_PASSWORD add a maintainer. Use an address that's yours, since its mail can reset the password. If no maintainer can sign in, a new address adds another. Any maintainer can demote or disable the others.
- SMTP is the mail relay's HOST:PORT, and SMTP_LOGIN is user:password@HOST if it needs a login. MAIL_FROM is the sender's address, and SITE_URL is where a mail's links lead.
