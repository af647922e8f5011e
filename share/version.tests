import ./helpers { version }

test "versions are ordered part by part, and not as text" {
  oldest_first = [
    "0.9", "1", "1.0.1", "1.2", "1.9.9", "1.10", "1.10.0.1", "2.0.0-alpha", "2.0.0-alpha.1",
    "2.0.0-beta.2", "2.0.0-beta.11", "2.0rc1", "2.0.0", "2.0.1-alpha", "10.0", "2024.01",
  ].map(version)

  for i, a in oldest_first {
    for j, b in oldest_first { expect a.is_before(b) == (i < j) }
  }
}

test "spelling doesn't affect the order" {
  (plain, other) = (version("1.2"), version(each("1.2.0", "v1.2", " 1.2 ", "01.02.0.0.0.0")))
  expect not plain.is_before(other) and not other.is_before(plain)
}

test "a version is shown as it was typed, without a v" {
  expect "{version(" v22.04 ")}" == "22.04"
  expect "{version("3.0.0-RC.1")}" == "3.0.0-RC.1"
}

test "what can't be put in order is refused" {
  text = each(
    "",
    "v",
    "latest",
    "1.",
    ".1",
    "1..2",
    "1,2",
    "1 2",
    "-1",
    "+1",
    "^1.2",
    "1.x",
    "1.2-",
    "1.2-jre",
    "1.2-rc.",
    "1.2-rc.1.2",
    "1.2+build",
    "1.2.3.4.5.6.7",
    "99999999999999999999",
    "１.２",
    "1.é",
  )

  expect Version.read(text) is none
}

test "typed numbers compare as tuples of them do" (a: (u8, u8, u16), b: (u8, u8, u16)) {
  expect version("{a.0}.{a.1}.{a.2}").is_before(version("{b.0}.{b.1}.{b.2}")) == (a < b)
}

// There are few numbers, so that two versions often differ only in a late part or in their labels.
type Number = zero | nine | ten

data Typed { first: Number, rest: List<Number>, stage: Stage, stage_number: Number }
  where rest.size <= 5

fn Number.value(self) -> Int { [0, 9, 10][Int(self)] }

fn Typed.text(self) -> Text {
  numbers = ([@first] + @rest).map(it => "{it.value()}").join(".")
  if @stage is :release { numbers } else { "{numbers}-{@stage.name}.{@stage_number.value()}" }
}

fn Typed.sort_key(self) -> List<Int> {
  var key = ([@first] + @rest).map(it => it.value())
  key.grow_by(6 - key.size, 0)
  key + match @stage {
    :alpha => [1, @stage_number.value()]
    :beta => [2, @stage_number.value()]
    :rc => [3, @stage_number.value()]
    :release => [4, 0]
  }
}

test "typed versions of any length and label compare as lists of numbers do" (a: Typed, b: Typed) {
  for other in [copy b, Typed { ..b, first: a.first, rest: a.rest }] {
    expect version(a.text()).is_before(version(other.text())) == (a.sort_key() < other.sort_key())
  }
}

test "whatever is read, reads back the same" (start: u8, rest: Text) {
  found = Version.read("{start}{rest}") else return
  expect Version.read("{found}") == found
}
