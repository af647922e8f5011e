// The register, as both the server and the page know it.
import ./version { Version }

pub type LibraryId = distinct Int

// A form shows the message that follows each `where`.
pub type LibraryName = Text
  where not it.is_blank() and it.char_count() <= 100, "Enter a name of up to 100 characters."

// `in_use` is none until a maintainer has recorded it.
pub data Library { key id: LibraryId, name: LibraryName, in_use: Version? }

// A change of version. `library` is as the maintainer saw it, with the version that it moves from.
pub data Move { library: Library, to: Version }
