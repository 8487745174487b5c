// The words that a source and a target share: formats and effects.

pub type Effect = copy | move | link

// A format, and the effects that one side allows with it. Effects go with a format so that a source
// can offer a lossy one, such as a card's title, for copying but not for moving.
pub data Terms { format: Text, effects: List<Effect> }

const blanks = ascii_set(" \t")

claim every byte: u8 { blanks.has(byte) == (byte is ' ' | '\t') }

// Whether a target's pattern covers a format that a source offers. Case is ignored, and so are
// spaces and tabs next to a `;`. "image/*" and "*/*" are wildcards, and a pattern with no
// parameters covers a format with any.
pub fn covers(pattern: Str, format: Str) -> Bool {
  claim result
    == (pattern == "*/*"
      or is_same(unspaced(pattern), unspaced(format))
      or is_named(format, pattern))

  if pattern.has(';') { return is_spelled_alike(pattern, format) }
  if pattern == "*/*" or pattern.equals_no_case_ascii(format) { return true }

  essence = format.cut(';').0.trim()
  family = pattern.strip_suffix("/*") else return pattern.equals_no_case_ascii(essence)
  (kind, subtype) = essence.cut('/')
  subtype is not none and family.equals_no_case_ascii(kind)
}

// Compares two names a part at a time, so that nothing is allocated for each pair of formats.
fn is_spelled_alike(first: [u8], second: [u8]) -> Bool {
  claim result == is_same(unspaced(first), unspaced(second))

  var one = first, other = second
  while one.find(';') is some(i) and other.find(';') is some(j) {
    decreases one.size
    invariant is_same(unspaced(first), unspaced(second)) == is_same(unspaced(one), unspaced(other))

    part = one[..i].trim_end_chars(blanks)
    other_part = other[..j].trim_end_chars(blanks)
    one = one[i + 1..].trim_start_chars(blanks)
    other = other[j + 1..].trim_start_chars(blanks)
    proof compares_by_parts(part, unspaced(one), other_part, unspaced(other))
    if not part.equals_no_case_ascii(other_part) { return false }
  }

  one.equals_no_case_ascii(other)
}

// Whether the part of a format before its parameters is the pattern, or is in the pattern's family.
spec fn is_named(format: [u8], pattern: [u8]) -> Bool {
  name = format[..format.find(';') else format.size].trim()
  if not pattern.ends_with("/*") { return is_same(pattern, name) }
  name.find('/') is some(slash) and is_same(pattern[..pattern.size - 2], name[..slash])
}

// A name without the spaces and tabs on either side of each `;`.
spec fn unspaced(name: [u8]) -> [u8] {
  decreases name.size

  at = name.find(';') else return name
  name[..at].trim_end_chars(blanks) + [';'] + unspaced(name[at + 1..].trim_start_chars(blanks))
}

spec fn is_same(a: [u8], b: [u8]) -> Bool { a.equals_no_case_ascii(b) }

proof fn compares_by_parts(a: [u8], a_rest: [u8], b: [u8], b_rest: [u8]) {
  require not a.has(';'), not b.has(';')
  claim is_same(a + [';'] + a_rest, b + [';'] + b_rest)
    == (is_same(a, b) and is_same(a_rest, b_rest))
}
