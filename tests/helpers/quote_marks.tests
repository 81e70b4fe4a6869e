// Every character that could be taken for the " around a text. The list comes from the names in
// Unicode, and not from the package: the double quotation marks that aren't angles, and the double
// primes, apostrophes and accents, the ditto mark and the gershayim.

pub const quote_marks: List<Char> = [
  '\u{22}', '\u{2ba}', '\u{2dd}', '\u{2ee}', '\u{2f5}', '\u{2f6}', '\u{5f4}', '\u{201c}',
  '\u{201d}', '\u{201e}', '\u{201f}', '\u{2033}', '\u{2036}', '\u{275d}', '\u{275e}', '\u{2760}',
  '\u{2e42}', '\u{3003}', '\u{301d}', '\u{301e}', '\u{301f}', '\u{ff02}', '\u{1f676}', '\u{1f677}',
  '\u{1f678}',
]
