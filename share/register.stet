// The register, as both the server and the page know it.
import ./version { Version }

pub type LibraryId = distinct Int
pub type BugId = distinct Int

// A form shows the message that follows each `where`.
pub type LibraryName = Text
  where not it.is_blank() and it.char_count() <= 100, "Enter a name of up to 100 characters."

pub type Title = Text
  where not it.is_blank() and it.char_count() <= 160, "Enter a summary of up to 160 characters."

pub type Link = Text
  where (it.starts_with("https://") or it.starts_with("http://")) and it.size <= 500,
    "Enter a web address that starts with https://, of up to 500 characters."

// `in_use` is none until a maintainer has recorded it.
pub data Library { key id: LibraryId, name: LibraryName, in_use: Version? }

// A change of version. `library` is as the maintainer saw it, with the version that it moves from.
pub data Move { library: Library, to: Version }

pub type Direction = upgrade | downgrade | neither

pub fn Move.direction(self) -> Direction {
  from = @library.in_use else return :neither
  if from.is_before(@to) { :upgrade } else if @to.is_before(from) { :downgrade } else { :neither }
}

// A bug in an outside library. `fixed_in` is the first version that has its fix, if any has.
pub data Bug { key id: BugId, library: Library, title: Title, link: Link?, fixed_in: Version? }

// What a person types about a bug. Naming a library that isn't listed yet lists it.
pub data BugDetails {
  library: LibraryName,
  title: Title,
  link: Link? = none,
  fixed_in: Version? = none,
}

pub fn Bug.details(self) -> BugDetails {
  BugDetails { library: @library.name, title: @title, link: @link, fixed_in: @fixed_in }
}

pub table BugStatus | label: Str {
  open              | "No fix yet"
  awaits_upgrade    | "Fix released"
  fixed             | "Fixed for us"
}

// A version that nobody has recorded isn't taken to have any fix.
pub fn has_fix(in_use: Version?, fixed_in: Version?) -> Bool {
  claim result == (in_use is some(ours) and fixed_in is some(fix) and not ours.is_before(fix))

  version = in_use else return false
  not version.is_before(fixed_in else return false)
}

pub fn Bug.is_fixed(self) -> Bool { has_fix(@library.in_use, @fixed_in) }

// Finishes a sentence that begins with the bug's title.
pub fn Bug.explanation(self) -> Text {
  name = @library.name
  fix = @fixed_in else return "has no fix in {name} yet"
  in_use =
    @library.in_use else return "is fixed in {name} {fix}, but the version in use isn't recorded"
  "is fixed in {name} {fix}, {if @is_fixed() { "and" } else { "but" }} we use {in_use}"
}

pub fn Bug.status(self) -> BugStatus {
  if @is_fixed() { :fixed } else if @fixed_in is none { :open } else { :awaits_upgrade }
}
