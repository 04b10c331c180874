// Tests that an earlier build saved.
part of criteria

// Earlier releases took a bracket for a gap, and gave İ a second dot, and a split's record never
// changes. So a test that may have been saved with the wrong words is read again as it was typed.
// This returns none if the saved words stand, as they do if the test can no longer be read.
fn Test.reread(self) -> List<List<Term>>? {
  if not has_brackets(@stated) and not may_have_dotted_i(@stated) { return none }
  parse_alternatives(@stated, allows_signs: true) catch _ { none }
}
