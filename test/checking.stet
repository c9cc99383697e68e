// What the scripts here use in place of `expect`.

pub fn check(holds: Bool, rule: Str) {
  if not holds { panic("{rule}") }
}
