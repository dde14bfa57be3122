# Notes

## Rules that must always hold
1. Taking the gaps out of an alignment gives back exactly the sounds that I typed.
2. No group is support or a regular example for itself, or for one that it's linked to. Groups that
   aren't linked always count separately.
3. Entering a word twice adds no support. Copying some or all of one group's rows into a new group,
   any number of times, changes no count and no finding of the original groups, though examples may
   be cited from a copy.
4. A correspondence that's well attested in a context is never flagged in that context.
5. A lone match that breaks a regular pattern is flagged, unless a law covers it.
6. Every flag comes with real, regular examples that it conflicts with, and the support that it gives
   is exactly that of the setting as it's printed.
7. The order of my rows doesn't change what's flagged. Reordering or repeating the lines of the known
   file changes nothing on standard output.
8. A match that a law covers is never flagged, and a law changes the verdict on no other match.
9. Naming a word as an exception gives the same counts of matches, verdicts, blame and causes as
   deleting its rows. So it's never blamed or evidence, however often it's entered.
10. Marking an affix gives the same counts, verdicts and blame as deleting it by hand.
11. Renaming a language never changes which sounds are lined up, or who is blamed for the same
    irregular matches.

## Other rules
- Support in a setting that's wider than a match's context, such as "before a vowel", clears the
  match, unless it's rare in a narrower part of that setting which has a regular pattern of its own.
- The summary counts the matches of every group, so a copy adds to its numbers.
- Names and sounds are compared with their case, but not by how Unicode encodes their accents.
  Alignments show a word as its first row spelled it.
- A row with an empty group, language or word, a control character in one, or `-` as a sound stops
  the run. Blank rows are skipped.
- Lines end with LF or CR LF. A file with other endings, such as a lone CR, stops the run, even
  if they're in a comment.
- A class with no sounds stops the run, also if they're all in a comment.
- A file is tab-separated if its first row has a tab, and then quotes are ordinary characters.
- A language may have several words in a group. They aren't compared with each other.
- If several groups have more than 20 different words of a language, the refusal names the first in
  the file, at its first line, and its first such language by name.
- The words of pairs that a group repeats from groups that go before it are no evidence when paired
  crosswise, there or in a later group, but those pairs are checked.
- Groups that have the very same words go in the order of their names.
- Alignments keep vowels and consonants apart, unless a class has both. Vowels are known by their
  IPA letters.
- In a finding, exceptions are fitted in after the group's other words, and may add columns.
- Entries that are tied for blame in a column are all named in one finding, joined by "or". So two
  words with different slips in one column can each have a finding, and share a third.
- A finding suggests a borrowing if one of its matches has the same sound on both sides, or the word is
  irregular in several places. Otherwise it suggests a typing error. Each finding's cause goes by its
  own matches.
- A finding shows a column's three strongest conflicts in full, and only names the rest.
- In a law, `~` has space on both sides, and a setting has space before it. Space is optional around
  a setting's commas and semicolons, inside its parentheses and around an exception's colon.
- In a condition, what begins with `[` has to be a class, or else a sound that the other files have.
- A setting's parts that have no language may hold in different words.
- A law that only covers repeated word pairs, or matches that other laws cover too, gets no warning.
  One that would only cover an exception's matches does.
- Each line of the known file gets its own warning, even if it's a repeat. They come in line order.
- An affix can't have `-` or a control character in it. A sound that's only in affixes is one that
  the word list lacks, when a law is read.
- Malformed CSV, such as a stray quote, is reported before the list's other mistakes, unless a row
  above it has a mark. Then the first bad line is.
