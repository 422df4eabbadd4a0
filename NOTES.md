# Notes

## Open questions about the spec
- **Does an untouched tunnel offer a breakthrough?** Its unmatched letters are empty, and so a palindrome, but there's no sentence. We offer one only once a word has been dug.
- **What is a breakthrough without the required word?** The spec offers one whenever the letters allow it, so we do. The sentence is finished and shown, but not saved, and the player can go back and dig on.
- **Must a typed word be in the list?** We take the list as a source of suggestions and not as a judge, so names and rare words can be typed. So can nonsense.

## Rules that must always hold
1. A sentence that I finish has exactly the same letters forward and backward, ignoring spaces and punctuation.
2. Every word that's suggested to me fits the unmatched letters, and no word that fits is refused.
3. I'm offered a breakthrough whenever the unmatched letters form a palindrome, and at no other time.
4. When I break through with the round's required word, my palindrome goes into the collection, and nothing else does.
5. A palindrome in my collection is never lost, even by a crash or by another game that's running.

## Other rules
- Capitals don't matter, but accents do: é is a different letter from e. Symbols count as punctuation. Digits are refused.
