# Notes

## Open questions
None.

## Rules that always hold
Only people whom a maintainer has invited can see or change anything. They all see the whole
register, but only maintainers see email addresses. A **developer** records and edits workarounds
and bugs, merges bugs, lists a library by name, marks a workaround as removed or put back, and
previews upgrades. A **maintainer** does all that too, and manages libraries and people.

1. A workaround can only be marked as removed when each of its bugs has a fix that covers the
   version in use. That goes by the versions and fixes at that moment, whatever the person's screen
   showed. It keeps all of those bugs.
2. Versions are compared part by part, as numbers, so 1.10 comes after 1.9, and 1.2 is 1.2.0. A
   version gets the same answer whether it's typed or pasted.
3. Only a maintainer changes a version in use, or renames or deletes a library.
4. A removed workaround is raised again for just as long as one of its bugs has no fix that covers
   the version in use, whether a downgrade, an upgrade or a change to the bug made it so.
5. A removed workaround's record can't be edited, moved by a merge or deleted until it's put back.
6. Every workaround has from 1 to 50 bugs behind it, and every bug is in a listed library. So a bug
   can't be deleted while a workaround has it, even a removed one, nor a library while it has a bug.
7. Only its author or a maintainer can delete a workaround's record.
8. Nobody records or removes a workaround in someone else's name, and nobody rewrites the history.
9. A preview changes nothing, and shows just what recording those versions would do.
10. A workaround's number, such as W-12, is never used again, and nor is a bug's or a library's.
11. Nobody is given a teammate's name, even a disabled one's, no library is given another's, and no
    bug is given the summary or the link of another in its library. All are compared as they read,
    ignoring invisible characters, the kind and number of spaces, and case, except in a link. A pair
    that an earlier release let in stays, and can still be worked on. Either of two such people can
    respell their name.
12. No saved bug has more than ten fixes, a fix that covers nothing, or two that cover a common
    version.
13. An upgrade that the overview suggests never brings a workaround back.
14. A merge happens whole or not at all. It deletes the duplicate, with its link and its fixes, and
    puts the kept bug in its place in each workaround that has it at that moment. One that had both
    keeps just the kept bug, where it was in its list. No other bug, library or workaround changes.
15. A workaround is saved with every bug that was chosen for it, or it isn't saved. A form, a draft
    or a late save follows the merges just as a saved workaround would have, so it's refused if a
    bug, or the one that it was merged into, has been deleted.
16. An unaccepted invitation belongs to whoever sent it last, and is withdrawn for good once they're
    disabled or demoted, whatever role it offered. Asking for a new link by "Forgot your password?"
    doesn't change whose it is.

## Other rules that a user would notice
Versions and fixes:
- A version is one to six numbers with dots between, and may have a "v" in front. It may end in
  alpha, beta or rc, with a number. Any other label is refused, since its order would be a guess.
  Spaces before or after a version are ignored, and one inside it is a mistake.
- A fix's end is called "Missing again from". An end that's a plain release also shuts out its own
  pre-releases, and one that names a pre-release is exact.
- Fixes are typed in any order and shown oldest first. A row that's left blank is ignored, and an
  end without a version is refused. A refusal names the first mistake, and saves nothing.
- Anyone can change a bug's fixes or move it to another library, with no approval. The history says
  who did it, and gives the new list and the workarounds that it freed, raised, made unready or let
  stay out.
- If two people change one bug's fixes differently at once, the second is told, and chooses one
  whole list. One who hadn't touched the list yet is told too, and goes on from the saved one.
- A workaround's screen lists a bug's fixes, under the label "Fixes", if any of them has an end.

A bug's library:
- A library that's filled in for a bug, or picked from the list, is the one that's meant, and the
  field follows its name. If it has been deleted, nothing is saved, and the dialog says so, or its
  own screen does in the dialog's place. Typing in the field makes it just a name again.
- A name that's only typed means the library that has it as the bug is saved, and lists a new one if
  none does.

Merging a bug that was recorded twice:
- "Merge into…", in the dialog that edits a bug, offers the other bugs in its library. A question
  then shows both as they're saved, says that the duplicate's fixes will be dropped, and counts the
  workarounds that will move, including those that have both. The count follows teammates' changes.
- A refusal gives its reason, and names a removed workaround that has the duplicate. A bug counts as
  changed since the question opened if it has been deleted, or left with another summary, link,
  library or list of fixes. An edit that was undone doesn't count, and nor does a library's new name
  or version.
- The history gets one entry, which names both bugs and lists the workarounds that were freed or
  made unready. It's also in the history of each one that moved.

Workarounds:
- Enter in "Bugs behind it" picks a bug, and never saves. While the search there isn't blank, saving
  is refused, with a message to pick a bug or clear the search. Picking a bug, or adding one by "New
  bug", clears the search and the field's message.
- If a teammate or a merge changes a workaround's bugs while someone else is changing them, they're
  asked whose list to keep.
- A workaround has up to 5,000 characters each of notes and of code.
- Putting a workaround back clears its removal, and its history then gives the commit to revert.

Statuses and suggestions:
- A bug that isn't fixed for us is "Fix released" if it has a fix later than our version, and
  otherwise "No fix yet". Its line names the fix that covers our version, or else the next fix, or
  else the version since which the bug is back.
- A workaround that's in the code and still needed is "Waiting for a fix" if no upgrades could fix
  all of its bugs at once. Otherwise its screen offers the smallest that do, whatever they do to
  other workarounds.
- Until a library's version is recorded, none of its bugs counts as fixed, and no upgrade of it is
  suggested. For the statuses and a bug's line, each of its fixes counts as later.
- The planner and a library's screen offer each fix's version that's later than ours, with how many
  workarounds it frees and how many it brings back, counting removed and ready ones together. "Try
  every fix" picks each library's newest, whatever that brings back.
- Of a library's upgrades that bring back none, the overview and Libraries suggest the smallest that
  frees as many as any, if that frees some.
- A library's screen lists a bug under each of its fixes, and marks those that have ended. A bug
  whose fixes have all ended is under "No fix yet" as well.

People:
- People can change their own name. A maintainer whom ADMIN_EMAIL adds is called "Maintainer", or
  "Maintainer 2" if that's taken.
