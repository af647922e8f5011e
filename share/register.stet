// The register, as both the server and the page know it.

pub type LibraryId = distinct Int

// A form shows the message that follows each `where`.
pub type LibraryName = Text
  where not it.is_blank() and it.char_count() <= 100, "Enter a name of up to 100 characters."

pub data Library { key id: LibraryId, name: LibraryName }
