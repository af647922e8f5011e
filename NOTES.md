# Notes

## Open questions
- **Can a fix be in several release lines?** The brief gives each fix one version, so every later
  version counts as fixed. If a fix was backported to 2.4.9 but is missing from 3.0, note the
  version from which it's always there, which keeps the workaround for longer than it's needed.
  Someone who notes 2.4.9 instead has a team on 3.0 told to remove a workaround that it still needs.
  The alternative is a fix for each release line.
- **Is there one maintainer, or several?** It's a role here, so a team can have a deputy.
  Maintainers also invite people, and can demote or disable each other.
- **May a developer preview an upgrade?** The brief only says that the maintainer can. A preview
  changes nothing, and shows nothing that a developer can't see, so anyone on the team may.
- **Should versions be refused if their preview has just changed?** They're refused if one of those
  libraries has changed. If a teammate removes a workaround or notes a fix while the question is
  open, they're still recorded, since the team does use them. Anything that's raised then shows on
  the overview, though the question didn't count it. The alternative is to refuse, and ask again.
- **Should a maintainer approve a change to a fix that a removal relies on?** The brief lets
  developers note fixes. So one who can't change a version can still make a workaround removable,
  or clear its "Needed again", by noting an earlier fix or moving its bug. The history says who did.
- **Should a name that's disguised on purpose be refused?** A developer can still pass for "Ann" with
  a Cyrillic "А", or by typing it backward after a right-to-left override, and can take a name that
  is wholly invisible. People shows a maintainer the address behind each name. No test of letters
  would stop "Ann L." either, so the alternative is that only maintainers give names.
- **Should the register have a limit?** It has none, since the brief gives none and everyone is
  invited. The server lists 100,000 ordinary workarounds, but not 3,000 that each have 50 bugs with
  the longest names, which one developer's script can add in a second. The five screens that use the
  whole list then fail, the planner among them, until records are deleted from their own screens.
  People and History still work. The alternative is a quota for each person.

## Rules that always hold
Who may see and do what:
- Only people whom a maintainer has invited can see or change anything. They all see the whole
  register, but only maintainers see email addresses.
- A **developer** records and edits workarounds and bugs, notes the version that fixes a bug, lists a
  library by name, marks a workaround as removed or put back, and previews upgrades.
- A **maintainer** does all that too, records the versions in use, and manages libraries and people.

The register:
1. A workaround can only be marked as removed when every bug behind it is fixed in the version in
   use. That goes by the versions at that moment, whatever the person's screen showed. It keeps all
   of those bugs.
2. Versions are compared part by part, as numbers. So 1.10 comes after 1.9, and 1.2 is 1.2.0.
3. Only a maintainer changes a version in use, or renames or deletes a library.
4. A removed workaround is raised again whenever one of its bugs isn't fixed in the version in use.
5. A removed workaround's record can't be edited or deleted until it's put back.
6. Every workaround has at least one bug behind it, and every bug is in a listed library.
7. Only its author or a maintainer can delete a workaround's record.
8. Nobody records or removes a workaround in someone else's name, and nobody rewrites the history.
9. A preview changes nothing, and shows just what recording those versions would do.
10. A workaround's number, such as W-12, is never used again, and nor is a bug's or a library's.
11. Nobody is invited under a teammate's name or changes to one, even if that teammate is disabled.

## Other rules that a user would notice
- A version is one to six numbers with dots between, and may have a "v" in front. It may end in
  alpha, beta or rc, with a number, which come before the release in that order. Any other label,
  such as "-jre", is refused, since its order would be a guess.
- Until a library's version is recorded, none of its bugs counts as fixed, and no upgrade of it is
  suggested.
- Recording a bug in a library that isn't listed lists it.
- People's names, libraries' names and bugs' summaries are compared as they read, ignoring case,
  invisible characters, and the kind and number of spaces. So are links, except that case counts.
- No two libraries have the same name, and a library can't have two bugs with the same summary or
  the same link. A pair that an earlier release let in stays, and can still be worked on. Links that
  differ in another way, such as by a trailing slash or a # part, count as different.
- Anyone can correct or take back a fix, or move a bug to another library. That can raise a removed
  workaround, just as a downgrade can.
- A raised workaround goes back to being removed if the fix returns before anyone puts it back.
- Putting a workaround back clears its removal, and its history then gives the commit to revert.
- A removal from an old screen is accepted if the versions have changed but every bug is still
  fixed. It's refused if the workaround itself has been changed.
- Several versions are recorded together or not at all, and not if one of those libraries has
  changed since the maintainer pressed the button.
- A bug can only be deleted when no workaround has it, even a removed one, and a library when it has
  no bugs.
- A suggested upgrade is the smallest of one library that frees as many as any would.
- People can change their name. Two who already share one keep it until one of them changes it, and
  either can respell it.
- A maintainer whom ADMIN_EMAIL adds is called "Maintainer", or "Maintainer 2" if that's taken.
- A workaround has up to 50 bugs, and up to 5,000 characters each of notes and of code.
