// A library's version number, such as 18.2.0 or 5.0.0-rc.1.

const max_parts = 6
const max_size = 40

// The pre-releases of a version come before it, in this order.
type Stage = alpha | beta | rc | release

// `spelling` is as it was typed, so that 22.04 isn't shown as 22.4. Order doesn't depend on it.
pub type Version { spelling: Text, parts: List<Int>, stage: Stage, stage_number: Int }

pub Version is Shown {
  fn text(self) -> Text { @spelling }
}

pub Version is FromText {
  misfit = "must be a version number, such as 2.10.1 or 3.0.0-rc.1"

  fn read(text: Str) -> Version? {
    trimmed = text.trim()
    spelling = trimmed.strip_prefix("v") else trimmed
    if spelling.size > max_size { return none }

    (numbers, label) = split_label(spelling)
    (stage, stage_number) = try read_label(label.lower_ascii())
    Version { spelling, parts: try read_parts(numbers), stage, stage_number }
  }
}

// Splits "2.0-rc.1" into "2.0" and "-rc.1".
fn split_label(spelling: Str) -> (Str, Str) {
  end = spelling.bytes.find_where(byte => not byte.is_digit() and byte != '.') else spelling.size
  (spelling[..end], spelling[end..])
}

fn read_parts(numbers: Str) -> List<Int>? {
  // The order and its claim both stop at max_parts, so any more would be ignored.
  claim if result is some(found) { found.size <= max_parts }

  var parts = List<Int>()
  for digits in numbers.split('.') { parts.push(try digits.parse_digits(10)) }
  if parts.size <= max_parts { parts } else { none }
}

// Reads "-rc.1", "rc1" or "-rc". Any other label is refused, since its order would be a guess.
fn read_label(label: Str) -> (Stage, Int)? {
  if label.is_empty() { return (:release, 0) }

  words = label.strip_prefix("-") else label
  for stage in [Stage.alpha, Stage.beta, Stage.rc] {
    rest = words.strip_prefix(stage.name) else continue
    if rest.is_empty() { return (stage, 0) }
    return (stage, try (rest.strip_prefix(".") else rest).parse_digits(10))
  }

  none
}

// A part that isn't written counts as 0, so 1.2 is 1.2.0.
fn Version.part(self, index: Size) -> Int {
  claim result == if index < @parts.size { @parts[index] } else { 0 }

  @parts.get(index) else 0
}

// The first part that differs decides. If none does, a pre-release is the older.
pub fn Version.is_before(self, other: Version) -> Bool {
  claim result == precedes(self, other)

  for index in 0..max_parts {
    invariant agree_before(self, other, index)

    if @part(index) != other.part(index) { return @part(index) < other.part(index) }
  }

  (Int(@stage), @stage_number) < (Int(other.stage), other.stage_number)
}

pub fn Version.is_same_as(self, other: Version) -> Bool {
  not @is_before(other) and not other.is_before(self)
}

// Whether it comes before the end of a fix. A plain release there also shuts out its pre-releases.
pub fn Version.is_short_of(self, end: Version) -> Bool {
  spec is_shut_out = end.stage is :release and agree_before(self, end, max_parts)
  claim result == (precedes(self, end) and not is_shut_out)

  @is_before(end) and not (end.stage is :release and @has_numbers_of(end))
}

fn Version.has_numbers_of(self, other: Version) -> Bool {
  for index in 0..max_parts {
    if @part(index) != other.part(index) { return false }
  }

  true
}

spec fn agree_before(a: Version, b: Version, end: Int) -> Bool {
  every index in 0..end { a.part(index) == b.part(index) }
}

spec fn precedes(a: Version, b: Version) -> Bool {
  if agree_before(a, b, max_parts) {
    Int(a.stage) < Int(b.stage) or (a.stage == b.stage and a.stage_number < b.stage_number)
  } else {
    any index in 0..max_parts { agree_before(a, b, index) and a.part(index) < b.part(index) }
  }
}

// Whoever has a fix with no end keeps it through any upgrade, and the version that brings it has
// it.
pub proof fn upgrades_keep_fixes(fix: Version, current: Version, next: Version) {
  claim not fix.is_before(fix)
  claim if not current.is_before(fix) and not next.is_before(current) { not next.is_before(fix) }
}
