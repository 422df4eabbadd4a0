# Notes

## Open questions about the spec
- If an editor only respells a find's word, from "spot" to "Spot", is it still the find that I chose to retouch? For now it isn't, and the retouch is refused, since a file may have the sentence under both spellings.

## Rules that must always hold
1. A sentence that I finish has exactly the same letters forward and backward, ignoring spaces and punctuation.
2. Every word that's suggested to me fits the unmatched letters, and no word that fits is refused.
3. Once I've dug something, I'm offered a breakthrough whenever the unmatched letters form a palindrome, and at no other time.
4. When I break through with the round's required word, however it's set apart from its neighbors, my palindrome goes into the collection, and nothing else does.
5. A palindrome in my collection is never lost, even by a crash or by another game that's running.
6. A collection that opens today still opens in every later version, with all of its finds.
7. A damaged collection is never overwritten.
8. With the same list and required word, a sentence always has the same score, however it was dug. What I'm offered is what I get, and what the collection shows, now and after a restart.
9. Sorting the collection or starting a round from it never changes what's saved.
10. A retouch that's shown as saved has changed the text of the find that I chose, and no other, and never its letters.
11. Once the collection shows a retouch, it's there after a restart.
12. Nothing that I type after a win delays its save.
13. The finished screen says "It's in your collection." only if that very sentence is.

## Other rules
- Capitals don't matter, but accents do: é is a different letter from e. Symbols count as punctuation. Digits are refused.
- A mark that stands apart from its letter is refused too, such as a Hindi vowel sign or a Thai tone mark. That rules out most Hindi and Thai words, and emoji that carry an invisible mark, such as ❤️.
- A capital I is always an i, as İ is, and never a Turkish ı. So "ışı" is a palindrome and "Işı" isn't.
- A Hebrew final letter is a letter of its own, so מים isn't a palindrome. Greek ς and σ are the same, since they share a capital.
- A typed word needn't be in the list, so names, rare words and nonsense can all be dug.
- An untouched tunnel has no breakthrough.
- A sentence without the required word can break through. It's shown but isn't saved, and the player can go back and dig on.
- The required word counts where its letters come in a row with no space among them, and it's set apart on both sides. A side is set apart if no letter lies beyond it, or if a space, a punctuation mark or a symbol stands between it and the next letter. Apostrophes (' and ’) don't set it apart. So "canal—Panama" has Panama and "We'll" has well, but "Dog's" doesn't have dog.
- The ✓, the hints, saving and reading the collection all go by that rule. So a hint for evil may be a listed "evil-minded".
- After a dig, the turn goes to the crew that has rock to match, or to the left crew if there's none.
- The crew that's ahead may dig further ahead, but gets no suggestions, since it has nothing to match.
- When the picture can't show the whole sentence, an overview under it does, in up to two lines, or one on a low screen. A sentence that needs more is shown by its start and its end, in equal shares, with … where they're cut, which may be inside a word.
- Suggestions have the required word itself first and dead ends last, and otherwise longer words come first.
- A required word is drawn from those that can start or end a palindrome of listed words, so never from those that only fit in the middle. If possible, it has four letters or more and takes three words or more. If the list can't win with any, the player has to bring words of their own. A word from `--word`, or from a find that's played again, joins the list for the rest of the game, and may not be winnable. It doesn't count as listed in the score of another word's sentence.
- A list's entries that can't be dug, such as "3rd", are skipped, and the game says how many. Of entries with the same letters, the shortest spelling is kept.
- The same sentence for the same required word is collected once, however the required word was spelled. A sentence that's written with other capitals, spaces or punctuation is another sentence.
- A round that's in progress isn't saved. Ctrl-N asks before dropping it, even if it's a finished sentence that lacks the required word, or just a letter on the digging line, and n goes back to the same screen and line. Ctrl-N doesn't ask on a winning sentence's finished screen, and quitting never does. Enter on a find asks whenever Ctrl-N would, and n goes back to the collection.
- A breakthrough's offer tells its score, even if it lacks the required word.
- The finished screen lists each different word in the order that it first comes, as the list spells it, or else as the sentence does. If they don't all fit, it says how many more there are. The sentence itself gets the room first.
- A word's record is the highest score among its saved finds, as the collection's page has them. It's shown beside the required word, and a record of 0 is shown too.
- "New record" needs a score above 0, and above every other find for that word once the save is done, including wins that were saved along with it. So a tie isn't one, and nor is breaking through again with a sentence that's already saved. A retouch never says it.
- Each time that the collection is opened, it's newest first with the top find highlighted. Best first has the newer find first in a tie, and Tab highlights the top find.
- A long sentence wraps beside its score. In a find that's taller than the page, the arrow and page keys scroll, and only move the highlight once that end of it is in view. The highlight always arrives at a find's start.
- A find is played again with its word as the file spells it, less any spaces.
- A retouch is tidied as a dig is. It's refused if it has other letters or a character that can't be dug, if the find's word is no longer set apart in it, or if I already have that sentence for that word, in the file or waiting to be saved. If the text is unchanged, before or after tidying, Enter just closes the line.
- A retouched find keeps its word, its age and the highlight. Its score, its place in best first and the record follow at once.
- If a retouch is refused or can't be saved, the reason is shown and the text stays on the line. Only Enter tries again. Esc, Ctrl-O and quitting drop it. While the line is open, the highlight and the order can't be changed.
- A retouch is made in the file as it is by then, and the collection then shows all that the file holds. It doesn't save wins that are waiting.
- The find that's retouched is the one with the chosen sentence and word, spelled as they were, wherever it now is in the file. If the file has it twice, it's the one at its old place, or else the first. If it's gone, the retouch is refused.
- If a retouch's save failed as it was written but reached the file all the same, trying the same text again succeeds, and changes nothing more.
- After a retouch, the finished screen still has the sentence and the score that were dug, and breaking through again collects that sentence again.
- Of a win that was saved, that screen goes by the file as this game last read or saved it. If the file has that very sentence for that word, it says "It's in your collection." If not, but it has the text that I last retouched that find to in this game, it says "You've retouched it in your collection." Otherwise it says "It's no longer in your collection."
- A retouch that's refused or fails at the file counts as reading it for those words, but leaves the collection's page and the records as they were.
- "New record" goes after a retouch, unless that score is still the word's record and just one find has it. It also goes once the win is no longer in the collection.
- A win's save is tried before the finished screen is drawn, and before the game acts on any later key. Those keys then take effect, in order.
- If a save fails, the game says so and goes on. It tries again on request, at the next win and on exit, and if that fails too, it prints the sentences and exits with 1.
- With a damaged collection, the game says what's wrong at the start and exits with 2, as it does for a bad option or word list. Later on, the save fails, and the screen and the message at exit say the same.
- A file counts as damaged if any find in it isn't a palindrome, has no letters, lacks its required word or has a character that can't be dug.
- The message names the file, and gives the first bad find's number from 1, its sentence and one thing that's wrong with it or with its word. A sentence or a word is cut at 80 characters, and what can't be printed is shown as �. For damage that's in no one find, such as a missing comma, it gives the JSON reader's reason.
