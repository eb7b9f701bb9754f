// A script has no `expect`, so it fails with what it expected.

pub data WrongResult { expected: Text }

pub fn confirm(is_true: Bool, expected: Str) {
  if not is_true { fail WrongResult { expected } }
}
