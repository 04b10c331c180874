// Earlier builds took a bracket for a gap, and gave İ a second dot, and a split's record never
// changes. So a test that may have been saved with the wrong words is read again as it was typed.
part of criteria

// Returns none if the saved words stand, as they do if the test can no longer be read.
fn Test.reread(self) -> List<List<Term>>? {
  if not has_brackets(@stated) and not may_have_dotted_i(@stated) { return none }

  // The first build took a sign in a test for a gap, so a saved test may have one.
  var parser = Parser { input: scan.new(@stated), allows_signs: true }
  parser.alternatives() catch _ { none }
}
