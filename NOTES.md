# Notes

## Open questions about the spec
- **Should a list with a mixture be refused?** A *mixture* repeats word pairs from two groups that
  share none. `p o`, `p u` and a group with both may be two groups and a careless copy, or one group
  and two partial copies, and the list can't say which. Taken as two groups, with a warning, so rules
  2 to 4 can fail where there is one:
  - Copying a group's word pairs into separate new groups splits it, and each part then counts.
  - A mixture's new words can support its own copy. With `p o ~ f o` and `p o ~ p o` as groups too,
    the group `p o ~ f o / p o / p o n` gives p ~ p twice.
  - A chain of groups, each sharing a pair with the next, may count as just two, though three of them
    have no word in common.

  Refusing the list would close all three, but a word with several meanings can make an honest
  mixture. Counting all linked groups as one would close the first two, and widen the third.
- **What is a context?** Taken as a sound's position together with the classes of both its neighbors,
  in either of the two words. Support there always clears a match. Support in a wider setting, such
  as "before a vowel", clears it too, unless the match is rare in a narrower part of that setting
  which has a regular pattern of its own. Otherwise t ~ t in `s t a` would hide every borrowed t ~ t
  at the start of a word.
- **Is a rare match listed if nothing conflicts with it?** No, since there would be no examples to
  show. The summary counts it as having too little evidence.
- **How much is "well attested"?** Taken as two other groups, so three in all. `--min-support`
  changes it.
- **Is a word that's in two groups a duplicate?** It may be a homophone, so by itself it isn't. The
  same *pair* of words in two groups is, and those groups then count as one for those two languages,
  unless one is a mixture. So a borrowed word in three groups, with a different partner in each,
  attests itself. The alternative is that groups which share a word count as one.
- **May a comment follow a class on its line?** Taken as no, so `#` and the words after it are sounds
  of that class. The alternative is that `#` can't be a sound.

## Rules that must always hold
1. Taking the gaps out of an alignment gives back exactly the sounds that I typed.
2. A group is never evidence for itself, whether as support or as a regular example.
3. Entering a word or a whole group twice adds no support.
4. A correspondence that's well attested in a context is never flagged in that context.
5. Every flag comes with real, regular examples that it conflicts with, and a lone exception to a
   regular pattern is flagged.
6. The order of my rows doesn't change what's flagged.

## Other rules
- Names and sounds are compared with their case, but not by how Unicode encodes their accents.
  Alignments show a word as its first row spelled it.
- A row with an empty group, language or word, a control character in one, or `-` as a sound stops
  the run. Blank rows are skipped.
- Lines end with LF or CR LF. A file with other endings, such as a lone CR, stops the run.
- A file is tab-separated if its first row has a tab, and then quotes are ordinary characters.
- A language may have several words in a group. They aren't compared with each other.
- Of groups that repeat a pair of words, the largest one's alignment is the evidence. All are checked.
- A mixture gives way to the groups that aren't, whatever its size, and counts as one with the first
  that it repeats, in the order of its words. Its pairs from the others are checked only in those,
  and its new pairs may support them.
- Words that a group repeats are no new evidence when paired crosswise, but those pairs are checked.
- Alignments keep vowels and consonants apart, unless a class has both. Vowels are known by their
  IPA letters.
- Entries that are tied for blame in a column are all named in one finding, joined by "or", unless
  one is at fault in another match.
- It suggests a borrowing if an irregular match has the same sound on both sides, or if the word is
  irregular in several places. Otherwise it suggests a typing error.
- It shows a column's three strongest conflicts in full, and only names the rest.
