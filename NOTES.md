# Notes

## Open questions about the spec
- **What is a context?** Taken as a sound's position together with the classes of both its neighbors,
  in either of the two words. Support there always clears a match. Support in a wider setting, such
  as "before a vowel", clears it too, unless a narrower part of that setting has a regular pattern of
  its own. Otherwise t ~ t in `s t a` would hide every borrowed t ~ t at the start of a word.
- **How much is "well attested"?** Taken as two other groups, so three in all. `--min-support`
  changes it.
- **Is a word that's in two groups a duplicate?** It may be a homophone, so by itself it isn't. The
  same *pair* of words in two groups is, and those groups then count as one for those two languages.

## Rules that must always hold
1. Taking the gaps out of an alignment gives back exactly the sounds that I typed.
2. A group is never evidence for itself, whether as support or as a regular example.
3. Entering a word or a whole group twice adds no support.
4. A correspondence that's well attested in a context is never flagged in that context.
5. Every flag comes with real, regular examples that it conflicts with, and a lone exception to a
   regular pattern is flagged.
6. The order of my rows doesn't change what's flagged.
