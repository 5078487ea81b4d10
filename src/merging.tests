// For the tests that merge three texts.
import ./judging { Reason }
import ./merge

// Returns the merged text, and the reason for each clash.
pub fn merged(base: Str, next: Str, mine: Str) -> (Text, List<Reason>) {
  result = merge.merge(base, next, mine)
  (result.text.utf8_lossy(), result.clashes.map(clash => clash.reason))
}
