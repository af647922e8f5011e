# Notes

## Open questions
None.

## Rules that always hold
Who may see and do what:
- Only people whom a maintainer has invited can see or change anything. They all see the whole
  register, but only maintainers see email addresses.
- A **developer** records and edits workarounds and bugs, notes the fixes for a bug, merges
  bugs, lists a library by name, marks a workaround as removed or put back, and previews upgrades.
- A **maintainer** does all that too, records the versions in use, and manages libraries and people.

The register:
1. A workaround can only be marked as removed when each of its bugs has a fix that covers the
   version in use. That goes by the versions and fixes at that moment, whatever the person's screen
   showed. It keeps all of those bugs.
2. Versions are compared part by part, as numbers. So 1.10 comes after 1.9, and 1.2 is 1.2.0.
3. Only a maintainer changes a version in use, or renames or deletes a library.
4. A removed workaround is raised again whenever one of its bugs has no fix that covers the version
   in use, whether a downgrade, an upgrade or a change to the bug made it so.
5. A removed workaround's record can't be edited or deleted until it's put back.
6. Every workaround has at least one bug behind it, and every bug is in a listed library.
7. Only its author or a maintainer can delete a workaround's record.
8. Nobody records or removes a workaround in someone else's name, and nobody rewrites the history.
9. A preview changes nothing, and shows just what recording those versions would do.
10. A workaround's number, such as W-12, is never used again, and nor is a bug's or a library's.
11. Nobody is invited under a teammate's name or changes to one, even if that teammate is disabled.
12. No saved bug has a fix that covers nothing, or two fixes that cover a common version.
13. An upgrade that the overview suggests never brings a workaround back.
14. A merge happens whole or not at all.
15. A merge changes no other bug, no library, and no workaround that didn't have the duplicate.
16. An invitation stops working once its sender is disabled or demoted.
17. A workaround is saved with every bug that was chosen for it, or the bug that one was merged
    into, or it isn't saved.
18. A version gets the same answer whether it's typed or pasted.

## Other rules that a user would notice
Fixes:
- A bug has up to ten fixes, and is fixed in just the versions that they cover. A fix covers its own
  version and all later ones, up to but not including its end, "Missing again from", if it has one.
- An end that's a plain release also shuts out its own pre-releases, so an end of 5.0 leaves
  5.0-rc.1 uncovered. An end that names a pre-release is exact.
- Fixes are typed in any order and shown oldest first. A row that's left blank is ignored, and an
  end without a version is refused. A refusal names the first mistake, and saves nothing.
- Anyone can add, correct or take back a fix, or move a bug to another library, with no approval.
  That can free a workaround or raise a removed one. The history says who did it, and gives the new
  list and the workarounds that it freed, raised, made unready or let stay out.
- If two people change one bug's fixes differently at once, the second is told, and chooses one
  whole list. One who hadn't touched the list yet is told too, and goes on from the saved one.
- A workaround's screen lists a bug's fixes, under the label "Fixes", if any of them has an end.

Merging a bug that was recorded twice:
- "Merge into…", in the dialog that edits a bug, offers the other bugs in its library. A question
  then shows both as they're saved, says that the duplicate's fixes will be dropped, and says how
  many workarounds will move.
- Each workaround that had the duplicate gets the kept bug in its place. One that had both keeps
  just the kept bug, where it was in its list, and counts as moved. The duplicate is deleted, with
  its link and its fixes, and the kept bug stays as it is.
- The history gets one entry, which names both bugs and lists the workarounds that were freed or
  made unready. It's also in the history of each one that moved.
- A merge is refused, with the reason, if it's into the same bug or another library's, if a removed
  workaround has the duplicate, or if either bug has been edited or deleted since the question
  opened. An edit counts if it has left the bug with another summary, link, library or list of
  fixes. So one that was undone doesn't, and nor does a library's new name or version.
- Rules 1 and 5 have no exception for a merge. While a removed workaround has the duplicate, even
  one that's needed again or that has both bugs, the refusal names it. People can put it back first,
  or merge the other way.
- The question's count follows teammates' changes, and the merge moves the workarounds that have
  the duplicate at that moment.

A workaround's form:
- Enter in "Bugs behind it" picks a bug, and never saves.
- While the search there isn't blank, saving is refused, with a message to pick a bug or clear the
  search. Picking a bug, or adding one by "New bug", clears the search and the field's message.
- A form or a draft shows and saves the kept bug in a duplicate's place, just as the merges would
  have left a saved workaround. So does a save from a screen that hasn't heard of them.
- If a merge moves a workaround while someone is changing its bugs, they're asked whose list to
  keep, as for any teammate's change.
- A form is refused while it has a bug that was deleted, that was merged into one that was then
  deleted, or that was merged by a release that kept no record of its merges.

Statuses and suggestions:
- A bug that isn't fixed for us is "Fix released" if it has a fix later than our version, and
  otherwise "No fix yet". A workaround that's in the code and still needed is "Needs an upgrade" if
  upgrading some libraries could fix all of its bugs at once, and otherwise "Waiting for a fix".
- Until a library's version is recorded, none of its bugs counts as fixed, and no upgrade of it is
  suggested. For the statuses and a bug's line, each of its fixes counts as later.
- A bug's line names the fix that covers our version, or else the next fix, or else the version
  since which the bug is back.
- The planner and a library's screen offer each fix's version that's later than ours, with how many
  workarounds it frees and how many it brings back, counting removed and ready ones together. "Try
  every fix" picks each library's newest, whatever that brings back.
- Of a library's upgrades that bring back none, the overview and Libraries suggest the smallest that
  frees as many as any, if that frees some.
- A workaround's screen offers the smallest upgrades that fix all of its bugs at once, whatever they
  do to other workarounds.
- A library's screen lists a bug under each of its fixes, and marks those that have ended. A bug
  whose fixes have all ended is under "No fix yet" as well.

Invitations:
- A team can have several maintainers. They invite people, and can demote or disable each other.
- An unaccepted invitation belongs to whoever sent it last, and People says who. Asking for a new
  link by "Forgot your password?" doesn't change that.
- Disabling or demoting a maintainer withdraws all of theirs, whatever the role, as "Withdraw" does.
  Enabling or promoting them again restores none. Those who have accepted stay.

The rest:
- A version is one to six numbers with dots between, and may have a "v" in front. It may end in
  alpha, beta or rc, with a number, which come before the release in that order. Any other label,
  such as "-jre", is refused, since its order would be a guess. Spaces before or after a version are
  ignored, and one inside it is a mistake.
- A library that's filled in for a bug, or picked from the list, is the one that's meant, and the
  field follows its name. If it has been deleted, nothing is saved, and the dialog says so, or its
  own screen does in the dialog's place. Typing in the field makes it just a name again.
- A name that's only typed means the library that has it as the bug is saved, and lists a new one if
  none does.
- People's names, libraries' names and bugs' summaries are compared as they read, ignoring case,
  invisible characters, and the kind and number of spaces. So are links, except that case counts.
- There's no test for a name that's disguised on purpose, as with a Cyrillic "А", or that's wholly
  invisible. People shows a maintainer the address behind each name.
- No two libraries have the same name, and a library can't have two bugs with the same summary or
  the same link. A pair that an earlier release let in stays, and can still be worked on. Links that
  differ in another way, such as by a trailing slash or a # part, count as different.
- A raised workaround goes back to being removed if the fix returns before anyone puts it back.
- Putting a workaround back clears its removal, and its history then gives the commit to revert.
- A removal from an old screen is accepted if the versions have changed but every bug is still
  fixed. It's refused if the workaround itself has been changed.
- Several versions are recorded together or not at all, and not if one of those libraries has
  changed since the maintainer pressed the button. They're still recorded if a removal or a fix has
  changed their preview since then, and anything that's raised shows on the overview.
- A bug can only be deleted when no workaround has it, even a removed one, and a library when it has
  no bugs.
- People can change their name. Two who already share one keep it until one of them changes it, and
  either can respell it.
- A maintainer whom ADMIN_EMAIL adds is called "Maintainer", or "Maintainer 2" if that's taken.
- A workaround has up to 50 bugs, and up to 5,000 characters each of notes and of code.
- The register has no quota. README.md gives the size at which its list fails.
