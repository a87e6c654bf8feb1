// The proof shows that the matcher agrees with `fits`. These check that `fits` says the right
// thing.
import glob

fn covers(wildcard: Str, path: Str) -> Bool { Wildcard(wildcard, '/').matches(path) }

test covers {
  "a/*.x", "a/b/c.x"      => true
  "a/*.x", "a/b.xy"       => false
  "a", "a/b"              => true
  "a", "ab"               => false
  "a/**/b", "a/b"         => true
  "a/**/b", "a/c/d/b"     => true
  "a/**/b", "a/cb"        => false
  "a**/b", "ab"           => false
  "a/**", "a"             => false
  "?.x", "語.x"           => true
  "*??.x", "語.x"         => false
  "**/a*b?", "c/ab/aab/c" => false
}

const letters: List<Text> = ["a", "b", "/", "é", "語", "?", "*"]

type Letter = Int where 0 <= it < letters.size
type Letters = List<Letter> where it.size <= 6

fn spell(drawn: [Letter]) -> Text { drawn.map(at => letters[at]).join("") }

// Each part of the wildcard is drawn with what stands in its place, so that many of them match.
test "* and ? mean what they do in glob" (parts: List<(Letter, Letters?)>) {
  wildcard = spell(parts.map(part => part.0)).replace("*/", "*a/")
  path = parts.map(((letter, other)) => spell(other else [letter])).join("")
  expect Wildcard(wildcard, '\n').matches(path) == glob.matches_wildcard(wildcard, path)
}
