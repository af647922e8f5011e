// The register, as both the server and the page know it.
import ./fix { Fix, TypedFix, next_fix }
import ./version { Version }

pub type LibraryId = distinct Int
pub type BugId = distinct Int

// A form shows the message that follows each `where`.
pub type LibraryName = Text
  where not it.is_blank() and it.char_count() <= 100, "Enter a name of up to 100 characters."

pub type Title = Text
  where not it.is_blank() and it.char_count() <= 160, "Enter a summary of up to 160 characters."

pub type Link = Text
  where (it.starts_with("https://") or it.starts_with("http://")) and it.size <= 500,
    "Enter a web address that starts with https://, of up to 500 characters."

// `in_use` is none until a maintainer has recorded it.
pub data Library { key id: LibraryId, name: LibraryName, in_use: Version? }

// A change of version. `library` is as the maintainer saw it, with the version that it moves from.
pub data Move { library: Library, to: Version }

pub type Direction = upgrade | downgrade | neither

pub fn Move.direction(self) -> Direction {
  from = @library.in_use else return :neither
  if from.is_before(@to) { :upgrade } else if @to.is_before(from) { :downgrade } else { :neither }
}

// A bug in an outside library. Its oldest fix comes first.
pub data Bug { key id: BugId, library: Library, title: Title, link: Link?, fixes: List<Fix> }

// The duplicate was deleted, and the kept bug has stood for it since.
pub data Merge { duplicate: BugId, kept: BugId } where duplicate != kept

// What a person types about a bug. A library's name that isn't listed yet lists it, unless the
// number of a library that was picked or filled in is sent as well. The bug then goes into that
// one.
pub data BugDetails {
  library: LibraryName,
  title: Title,
  link: Link? = none,
  fixes: List<TypedFix> = [],
}

pub fn Bug.details(self) -> BugDetails {
  BugDetails {
    library: @library.name,
    title: @title,
    link: @link,
    fixes: @fixes.map(fix => fix.typed()),
  }
}

pub table BugStatus | label: Str {
  open              | "No fix yet"
  awaits_upgrade    | "Fix released"
  fixed             | "Fixed for us"
}

pub fn Bug.is_fixed_in(self, version: Version?) -> Bool {
  claim result == (version is some(known) and any fix in @fixes { fix.covers(known) })

  @fixes.any(fix => fix.is_in(version))
}

pub fn Bug.is_fixed(self) -> Bool { @is_fixed_in(@library.in_use) }

// The version that best says why a bug is fixed for us, or why it isn't.
pub type Reason = fixed_in(Version) | back_since(Version) | no_fix

pub fn Bug.reason(self) -> Reason {
  in_use = @library.in_use
  if @fixes.first_where(fix => fix.is_in(in_use)) is some(ours) { return :fixed_in(ours.version) }
  if next_fix(@fixes, in_use) is some(next) { return :fixed_in(next.version) }
  if @fixes.last()?.end is some(end) { :back_since(end) } else { :no_fix }
}

// Finishes a sentence that begins with the bug's title.
pub fn Bug.explanation(self) -> Text {
  name = @library.name
  start = match @reason() {
    :no_fix => return "has no fix in {name} yet"
    :back_since(end) => "is back since {name} {end}, and"
    :fixed_in(version) => "is fixed in {name} {version}, {if @is_fixed() { "and" } else { "but" }}"
  }

  in_use = @library.in_use else return "{start} the version in use isn't recorded"
  "{start} we use {in_use}"
}

pub fn Bug.status(self) -> BugStatus {
  if @is_fixed() { return :fixed }
  if @fixes.any(fix => fix.is_later_than(@library.in_use)) { :awaits_upgrade } else { :open }
}
