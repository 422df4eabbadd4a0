# Notes

## Rules that must always hold
1. A sentence that I finish has exactly the same letters forward and backward, ignoring spaces and punctuation.
2. Every word that's suggested to me fits the unmatched letters, and no word that fits is refused.
3. Once I've dug something, I'm offered a breakthrough whenever the unmatched letters form a palindrome, and at no other time.
4. When I break through with the round's required word, however it's set apart from its neighbors, my palindrome goes into the collection, and nothing else does.
5. A palindrome in my collection is never lost, even by a crash or by another game that's running.
6. A collection that opens today still opens in every later version, with all of its finds.
7. A damaged collection is never overwritten.
8. With the same list and required word, a sentence always has the same score, however it was dug. What I'm offered is what I get, and what the collection shows, now and after a restart.
9. Sorting the collection or starting a round from it never changes what's saved.
10. A retouch that's shown as saved has changed the text of the find that I chose, and no other, and never its letters.
11. Once the collection shows a retouch, it's there after a restart.
12. Nothing that I type after a win delays its save.
13. The finished screen says "It's in your collection." only if that very sentence is.

## Other rules

### Letters and words
- Accents matter, so é is a different letter from e. Greek ς and σ are the same letter. I and İ are both an i, so "ışı" is a palindrome and "Işı" isn't.
- Symbols count as punctuation. Digits can't be dug, and nor can a mark that stands apart from its letter. That rules out most Hindi and Thai words, and emoji that carry an invisible mark, such as ❤️.
- The required word counts where its letters come in a row with no space among them, and it's set apart from any letter on either side by a space, a symbol or punctuation other than an apostrophe (' or ’). So "canal—Panama" has Panama and "We'll" has well, but "Dog's" doesn't have dog. The ✓, the hints and the collection all go by this, so a hint for evil may be a listed "evil-minded".
- A list's entries that can't be dug, such as "3rd", are skipped, and the game says how many. Of entries with the same letters, the shortest spelling is kept.

### A round
- A required word is drawn from those that can start or end a palindrome of listed words. If possible, it has four letters or more and takes three words or more. If the list can't win with any, the player has to bring words of their own.
- A word from `--word`, or from a find that's played again, joins the list for the rest of the game, and may not be winnable. It doesn't count as listed in the score of another word's sentence. A find's word is taken as the file spells it, less any spaces.
- After a dig, the turn goes to the crew that has rock to match, or to the left crew if there's none.
- The crew that's ahead may dig further ahead, but gets no suggestions. Suggestions have the required word first and dead ends last, and otherwise longer words come first.
- When the picture can't show the whole sentence, an overview under it does, in up to two lines, or one on a low screen. A longer sentence is shown by its start and its end, in equal shares, with … where they're cut, which may be inside a word.
- A breakthrough's offer tells its score. A sentence without the required word can break through too. It's shown but isn't saved, and the player can go back and dig on.
- A round in progress isn't saved, and quitting drops it without asking. When Ctrl-N or Enter on a find asks first, n goes back to the same screen and line. Neither asks after a win, unless the player has gone back to digging.

### The finished screen
- It has the sentence and the score that were dug, even after a retouch. It lists each different word in the order that it first comes, as the list spells it, or else as the sentence does. The sentence gets the room first, and the words that don't fit are counted.
- Of a saved win, it goes by the file as this game last read or saved it. If that has the very sentence for that word, it says "It's in your collection." Otherwise it says "You've retouched it in your collection." if the file has the text that I last retouched that find to in this game, or else "It's no longer in your collection." Breaking through again collects the sentence again.
- It says "New record" if the save added the win, with a score above 0 and above every other find for its word, including wins that were saved along with it. A retouch never brings those words up. They go once the win is no longer in the collection, or a retouch leaves that score anything but the word's record, held by just one find.

### The collection
- A sentence is collected once for each required word, however that word was spelled. With other capitals, spaces or punctuation, it's another sentence.
- The page opens newest first, with the top find highlighted, and Tab highlights the top find too. Best first has the newer find first in a tie. The records go by the finds on this page, and a record of 0 is shown.
- A long sentence wraps beside its score. The highlight always arrives at a find's start, and only leaves a tall find once that end of it is in view.

### Retouching
- The text is tidied as a dig is, and can only have characters that can be dug. It can't repeat a sentence that I have for that word, in the file or waiting to be saved. If it's unchanged, before or after tidying, Enter just closes the line.
- The find is known by its sentence and its word, spelled as they were, so one whose word an editor has respelled is another find, and that retouch is refused. If the file has the find twice, the one at its old place changes, or else the first.
- A retouched find keeps its word, its age and the highlight, and its place in best first and the record follow its new score at once. The page then shows all that the file holds. Wins that are waiting aren't saved with it.
- While the line is open, the highlight and the order can't be changed. Esc, Ctrl-O and quitting drop the line.
- If a retouch is refused or can't be saved, the reason is shown, the text stays on the line, and only Enter tries again. If it got as far as the file, that counts as a read for the finished screen, but the page and the records stay as they were. If a failed save reached the file all the same, trying the same text again succeeds, and changes nothing more.

### Saving, and damaged files
- A win's save is tried before the finished screen is drawn, and keys that were typed meanwhile then take effect in order. If it fails, the game says so and goes on. It tries again on request, at the next win and on exit, and if that fails too, it prints the sentences and exits with 1.
- A file is damaged if it isn't a collection, or if any find in it isn't a palindrome, has no letters, lacks its required word or has a character that can't be dug. At the start, the game says what's wrong and exits with 2, as it does for a bad option or word list, or if it has no folder for the collection. Later on, the save fails, and the screen and the message at exit say the same.
- That message names the file, and gives the first bad find's number from 1, its sentence and one thing that's wrong with it or with its word. A sentence or a word is cut at 80 characters, and what can't be printed is shown as �. For damage that's in no one find, such as a missing comma, it gives the JSON reader's reason.
