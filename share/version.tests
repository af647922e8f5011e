pub fn version(text: Str) -> Version { Version.read(text) else panic("that isn't a version") }

test "versions are ordered part by part, and not as text" {
  oldest_first = [
    "0.9", "1", "1.0.1", "1.2", "1.9.9", "1.10", "1.10.0.1", "2.0.0-alpha", "2.0.0-alpha.1",
    "2.0.0-beta.2", "2.0.0-beta.11", "2.0rc1", "2.0.0", "2.0.1-alpha", "10.0", "2024.01",
  ].map(version)

  for i, a in oldest_first {
    for j, b in oldest_first { expect a.is_before(b) == (i < j) }
  }
}

test "spelling doesn't affect the order" {
  (plain, other) = (version("1.2"), version(each("1.2.0", "v1.2", " 1.2 ", "01.02.0.0.0.0")))
  expect not plain.is_before(other) and not other.is_before(plain)
}

test "a version is shown as it was typed, without a v" {
  expect "{version(" v22.04 ")}" == "22.04"
  expect "{version("3.0.0-RC.1")}" == "3.0.0-RC.1"
}

test "what can't be put in order is refused" {
  text = each(
    "",
    "v",
    "latest",
    "1.",
    ".1",
    "1..2",
    "1,2",
    "1 2",
    "-1",
    "+1",
    "^1.2",
    "1.x",
    "1.2-",
    "1.2-jre",
    "1.2-rc.",
    "1.2-rc.1.2",
    "1.2+build",
    "1.2.3.4.5.6.7",
    "99999999999999999999",
    "１.２",
    "1.é",
  )

  expect Version.read(text) is none
}

test "typed numbers compare as tuples of them do" (a: (u8, u8, u16), b: (u8, u8, u16)) {
  expect version("{a.0}.{a.1}.{a.2}").is_before(version("{b.0}.{b.1}.{b.2}")) == (a < b)
}

test "whatever is read, reads back the same" (start: u8, rest: Text) {
  found = Version.read("{start}{rest}") else return
  expect Version.read("{found}") == found
}
