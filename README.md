# Workarounds We Can Remove

A register of a team's temporary hacks and the outside bugs that forced them, written in Stet.

Developers record each workaround with the bugs behind it, and note each bug's fixes. A fix can have an end, as a backport does, or one that a later release undid. A bug that was recorded twice can be merged into its other copy. A maintainer records the versions that the team uses. The overview lists what's ready to remove, and raises a removed workaround again if a downgrade or an upgrade brings its bug back. The planner previews what any set of versions would free or bring back, and has an address that can be sent to a teammate. NOTES.md has the rules.

## Starting it
    ADMIN_EMAIL=you@example.com ADMIN_PASSWORD=a-long-password stet run --watch

Open http://127.0.0.1:8081 and sign in with those, as the first maintainer. Invite the others from People. Until mail is set up, each invitation's link is printed in the terminal. The server also starts with no settings, but nobody can sign in until it has been given those two.

`stet test` runs the tests. They need Node 22.15 or later, as `--watch` does, and some need Chromium. `--scripts` adds those in test/, one of which needs Python 3.

## What's proved, and what's tested
`stet prove` proves what's in the first two lists. The proofs take Stet's word for its store and for who is signed in, and say nothing of a call that panics, never ends or isn't saved. They stop at the server's replies and the functions in share/, so all that the page draws is only tested.

**For every mutation,** including any that's added later:
- A workaround is only marked as removed when each of its bugs has a fix that covers the version in use at that moment, and it keeps all of those bugs.
- No bug is saved with more than ten fixes, a fix that covers nothing, or two that cover a common version. Bugs from an earlier release are checked for that as the server first starts. That every other list is accepted as typed and put oldest first, and what a refusal says, are only tested.
- Only a maintainer sets a version in use, or renames or deletes a library.
- A removed workaround's record can only be put back. Only its author or a maintainer deletes any other.
- No bug loses its library, and no workaround's bug is deleted.
- The number of a deleted workaround, bug or library is never given to another.
- Each change to a workaround raises its revision, which is how an old screen is noticed.
- A workaround, a removal and an entry in the history are saved under the account that made them, and no entry is ever changed. That each change gets an entry, and what it says, are only tested.
- Nobody is given a name that a teammate has, and no library is given another's. Which spellings count as one name, and that a free name is accepted, are only tested. A pair who shared a name under an earlier release aren't separated.

**For today's queries and mutations:**
- The list has every workaround once, with its bugs and their versions as they're saved. Its order is only tested.
- A status is "Ready to remove" exactly when the workaround is in the code and all of its bugs are fixed, and "Needed again" exactly when it was removed and one isn't, whatever made it so. The count of those needed again is exact. One that's in the code and still needed is "Needs an upgrade" exactly when each of its libraries has a version, no older than ours, that fixes all of its bugs there.
- A removal is accepted exactly when the workaround is in the code, has every fix, and is at the revision that the person saw. Putting one back is accepted exactly when it's removed and at that revision. Each then takes effect, and changes no library, bug or other workaround.
- A merge is accepted exactly when it's of two different bugs in one library, each with the summary, link, fixes and library that the person saw, and no removed workaround has the duplicate. The duplicate is then gone, and each workaround that had it has the kept bug and all of its other bugs, and can't be ready unless the kept bug is fixed for us. No other bug, library or workaround changes, and a refused merge changes nothing. The kept bug's place in each list, the question's count and the history's entry are only tested, and so is a crash during a merge.
- Versions are accepted exactly when a maintainer sends them, one for each library, and those libraries are as the maintainer saw them. All are then recorded, and no other library, bug or workaround changes.
- After versions are recorded, for any number of libraries, every workaround is listed just as the preview showed it. That's for a preview of the register as it was just before, and not one that has missed a teammate's change.
- A preview reports a workaround as raised, no longer ready, freed or able to stay removed exactly when it would be, and each of those four lists has just those workarounds. So a preview warns of any move, down or up, out of the fixes that a removal relies on, and never frees a workaround that has a bug with no fix. A removal that's made after the maintainer presses the button isn't in the warning, and doesn't stop the versions being recorded.
- The upgrade that's suggested for a library never brings back a removed or a ready workaround. That one is suggested when it should be, and is the smallest that frees the most, is only tested.
- Versions are ordered by the first part that differs, and a fix covers just those from its own up to its end, without the pre-releases of an end that's a plain release. Reading the parts from what was typed is only tested.

**Checked as the server runs,** and tested: a workaround has from 1 to 50 bugs, and only a maintainer sets someone else's name.

**Only tested:**
- That the server agrees with a plain model of the brief. Three people add, edit, move, merge and delete rows in generated steps, from fresh screens and old ones, with crashes between. Each pair of 22 overlapping changes is also tried, the second from a screen that missed the first.
- The upgrades that each screen offers, and how many they free and bring back, against trying every version. The planner's list of what would still be needed.
- A bug's own status, and which fix its line names.
- That a register saved when bugs had one fix opens as it was, and that two people's lists of fixes are never mixed.
- That visitors and disabled accounts get nothing, and that only maintainers manage people.
- That only maintainers learn email addresses. Scenes are played twice with one address changed, and nobody else may get a different reply.
- That People, History, a workaround's own screen and the mutations get their answers from the built server when the whole list is too large to send.
- People acting at once, lost replies, crashes and restarts.
- The figures and lists on each screen, against answers worked out by hand. That each link has an address, and that long names fit on a phone.

The app takes people's word for it that code was removed, and for which versions are in use. It doesn't read a repository or a lock file.

## How large it can get
There's no quota, but the list of workarounds fails once it needs more than the 256 MiB that one request may use. These were measured on the built server:

| Each workaround has | Still listed | Fails by |
|-|-:|-:|
| one bug with one fix, and ordinary names | 220,000 | 240,000 |
| 50 bugs with one fix each, and the longest names and links | 1,400 | 1,500 |
| the same, with ten fixes each and the longest versions | 650 | 700 |

The overview, Workarounds, Bugs, Libraries, each library's screen and the planner then fail, until records are deleted from their own screens. People and History still work. Screens slow down before that: with 600 workarounds of 50 bugs and ten fixes each, those that offer upgrades took about four seconds to open.

A merge is one change to the store, which may write 64 MiB. One that moved 100,000 ordinary workarounds took just over a second. With the longest notes and code, 1,500 were moved, and a merge of 1,700 was refused whole.

## Finding your way
- share/ has what both sides use: versions, fixes, where a workaround stands, and previews.
- src/ is the server. Start at state.stet, with rules.stet and access.stet. promises.stet and preview_proof.stet are only for proofs, and model.tests plays the server against plain_model.tests. The register's tables are private to that module, and reading one takes a signed-in viewer. Rows have no `Private` owner, since the whole team sees them all.
- site/ is the page, and src/scenes/ has its tests. package.stet limits what the server and the page can access.

The page uses Stet's look, data table, code view, combobox, dialogs, toasts and tooltips. It leaves out tabs and menus, since each screen has an address and few enough buttons to show them all, and shortcuts, since no action is repeated often enough to need a key. The planner and People are lists and not data tables, since their rows are controls, with nothing to sort or filter by.

## Putting it online
Stet's pages are experimental. After changing a saved type, run `stet accept`. Take a backup before you replace a release in which a bug had only one fix, or in which bugs couldn't be merged, since going back to it needs one.

For a hosting service, run `stet release --verify --target x86_64-linux-gnu` and then `stet deploy docker`, which adds a Dockerfile and out/backup. Ship everything in out/, and give it these settings. `stet doc DEPLOY BACKUPS` has the rest.
- HOST=0.0.0.0 serves other machines, and PORT is 8080 by default. HOSTS lists the names that people call it by, separated by commas, such as notes.example.com or a router's nas.lan or nas.fritz.box. The server refuses any other, apart from an address or a local name such as localhost.
- STET_BEHIND_PROXY=https says that a proxy in front of it handles TLS. With no proxy, as on a local network, set it to `none`. Passwords and cookies then travel unencrypted.
- DATA is the folder that it saves in, which has to be on a disk that lasts. After the first start, set DATA_THERE=1, so that it won't start empty if that disk is missing. Back it up with `out/backup --from FOLDER --to NEW_FOLDER`, and never with cp.
- ADMIN_EMAIL and ADMIN_PASSWORD add a maintainer. Use an address that's yours, since its mail can reset the password. If no maintainer can sign in, a new address adds another. Any maintainer can demote or disable the others.
- SMTP is the mail relay's HOST:PORT, and SMTP_LOGIN is user:password@HOST if it needs a login. MAIL_FROM is the sender's address, and SITE_URL is where a mail's links lead.
