test "a name is ASCII letters and digits, with separators between them" {
  expect is_name(each("a", "7", "left-pad", "zope.Interface", "a__b", "x".repeat(64)))
  expect not is_name(each("", "-", "-a", "a.", "a b", "a/b", "reаct", "x".repeat(65)))
}
