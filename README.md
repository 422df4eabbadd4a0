# Tunnels That Meet Midway

A palindrome game for the terminal. Two crews dig toward each other through one sentence, the left crew from its start and the right crew from its end. The letters that one crew has dug and the other hasn't mirrored yet are the leftover rock. When the rock is itself a palindrome you can break through, and if the sentence has the round's required word, it goes into your collection.

     Step on ► ▓▓▒▓▓▓▓▓▒▓▓▓▓▓▓▓▒▓▓▓▓no ◄ pets

## Running it

    stet build
    tmp/main
    tmp/main --word drawer

For a first win with that last command, type `Reward a`, Enter, `drawer.`, Enter, and then Ctrl-T. The screen is best at 80 by 24 or more.

| Key | What it does |
|-|-|
| Letters | Type a word or several, and narrow the suggestions. Both crews type forward |
| Enter | Dig the line or the chosen suggestion. On an empty line, break through |
| Up, Down, Page Up, Page Down | Choose a suggestion. ★ opens a breakthrough, and after × the list has no way to one |
| Tab | Change crews |
| Backspace | On an empty line, take the last dig back |
| Esc | Clear the line |
| Ctrl-T | Break through |
| Ctrl-G | Hint the next word of the shortest win |
| Ctrl-N, Ctrl-O, Ctrl-Q | New round, collection, quit |

In the collection, Up, Down, Page Up and Page Down move the highlight, Tab switches between newest first and best first, Enter starts a round with the highlighted find's word, and Esc goes back. In a find that's taller than the page, the arrow and page keys scroll through it first.

Ctrl-R in the collection puts the highlighted find's sentence on a line, so that "madam im adam" can become "Madam, I'm Adam." You can change capitals, spaces and punctuation, so long as the find keeps its required word and doesn't repeat another. Enter saves it in place of the old text, and Esc cancels. Its score follows the new text. If the file has been edited meanwhile, the find is retouched wherever it now is, and the retouch is refused if it's gone.

A new round asks first if it would drop a tunnel that hasn't won, or a line with a letter on it.

- `--words FILE` takes the place of the 1,800 built-in words. It's UTF-8 text, with spaces or line breaks between the words. Other alphabets work, with limits. A word is skipped if it has a mark that Unicode can't join to its letter, such as a Hindi vowel sign. A Hebrew final letter doesn't match its ordinary form, and I doesn't match Turkish ı. A list of 400,000 takes about three seconds at the start of each round, and again whenever the right crew gets the turn with no rock to match. A hint can take seven.
- `--word WORD` sets the first round's required word, and `--seed N` repeats a game's draws.
- `--data DIR` is the folder for collection.json. By default that's `$XDG_DATA_HOME/tunnels`, or else `~/.local/share/tunnels`. collection.json can't be a link out of its folder. To keep it somewhere else, point `--data` at the real folder.

## Limits

- An Alt key counts as Esc and a key. So Alt-B, which many terminals send for Option-Left, clears the line or drops a retouch, and then is a b.
- From about 400 characters, the finished screen cuts things short at 80 by 24: the words' points, the reason that a save failed, and then the sentence itself.
- A collection that goes missing counts as empty, even during a game. The next win starts a new file.
- A dig can be of any length, and one of 100,000 characters takes under a second with the built-in list. But a terminal that doesn't mark a paste as one sends it a key at a time, which takes seconds for 10,000 characters and minutes for 100,000.
- If another game is saving, the screen can freeze for up to three seconds at a win or a retouch.

## Scoring

A word's mirror is the letters at the same places, counted from the sentence's other end.

- A word earns nothing if it isn't listed, or if any of its mirror lies in a word that isn't.
- Otherwise it earns 1 if its mirror is exactly one whole word, as with "step" and "pets".
- Otherwise it earns a point for each of its letters.

The score is the sum, with a repeated word counted once, where it earns most. From 10 it's bronze, from 20 silver and from 30 gold. "Top, top spot, pot" scores 8:

| Word | Its mirror | Points |
|-|-|-|
| Top | the whole word "pot" | 1, which doesn't count, since top earns more below |
| top | the end of "spot" | 3 |
| spot | "top" and the start of "spot" | 4 |
| pot | the whole word "Top" | 1 |

"cider redic" scores 0, since redic isn't listed, and "red I cider" scores 9.

Listed means in the built-in list or the one from `--words`, or being the sentence's own required word. Spaces divide a sentence into parts. A part with just the letters of a listed word is one word, as "yo-yo" may be, and any other is divided again at its symbols and punctuation, apart from apostrophes.

A word's record is the highest score among its finds, and it's shown beside the required word. Scores aren't saved, so another list gives your finds other scores.

## What's proved

The proofs cover the game's state, and the contents that it prepares for collection.json. They don't cover the screen, the keys, or that those contents reach the disk, so "a find is never lost" is only partly proved. They take Unicode's tables and the libraries as given, and say nothing about a step that panics, runs out of memory or never ends.

- **Sentences.** A finished sentence is the one that was dug. It has the same letters forward and backward, and nothing else but spaces, punctuation and symbols.
- **Digging.** The leftover rock is exactly the unmatched letters. A dig is accepted exactly when the two ends still mirror each other with it. Its words join that crew's end, the other end stays as it was, and the turn goes to the crew that's behind. Taking a dig back restores the tunnel and the turn, and every dig can be taken back.
- **Suggestions.** They're exactly the listed words that fit at the current crew's end, or none if that crew is ahead. Typing narrows them to exactly those that begin with the typed letters.
- **The word list.** No entry that can be dug is lost, except that of entries with the same letters, the shortest spelling is kept.
- **Breakthroughs.** Once anything is dug, you can break through exactly when the rock is a palindrome. Trying at any other time changes nothing but the message.
- **The required word.** It counts exactly when its letters come in a row with no space among them, and it's set apart from any letter on either side. A space, a symbol or punctuation sets it apart, but an apostrophe doesn't. A breakthrough is a win, to be saved, exactly when the word counts. Nothing else is a win.
- **New rounds.** A new round starts only if the tunnel is untouched and the line has no letter, or you've just won, or you're being asked about giving up. Asking changes nothing else, and nor does answering no.
- **The collection.** Every find is a palindrome with its required word. A win waits until a save of it has succeeded. A save keeps the file's finds in order, adds each new win once and nothing else, and can be read back. Nothing is prepared for a damaged file. Only saving a win or a retouch changes any file.
- **Saving at once.** No pass of the screen's code ends with a save still to be tried. That a pass acts on one key at most, so that nothing you type gets ahead of the save, is only tested.
- **"It's in your collection."** A win has that status exactly when no save is waiting or has failed, and the finds that the game last took from the file have that very sentence for that word. It has it as soon as it's saved. Reading the file after a retouch that wasn't saved, and choosing between "You've retouched it" and "It's no longer", are only tested.
- **What a retouch may be.** It starts from the highlighted find. Its text has to have that find's letters and word, and only characters that can be dug. It can't repeat a win that's waiting to be saved. That the text which gets saved is the one you typed is only tested, as is what happens to the line after Enter.
- **What a retouch changes.** It changes the text of at most one find, and makes no repeat. Every find keeps its word, its letters and its place, and the result can be read back. The one that changes has the sentence and word that you chose, and is the one at its old place, or else the first. If the file has such a find, only a repeat or a damaged file is refused. The only retouch that succeeds without changing a find is a retry of the same one, whose new text is already in the file. Telling whether the failed save put it there is only tested. The collection shows a retouch only after its save has succeeded. Your round, its line and the waiting wins stay as they were.
- **Points.** Each word earns, at its place in the sentence, just what the three rules above say. It counts as listed exactly when it's the sentence's required word or was in the list that the game started with. No word earns more than its letters, or anything if it isn't listed. Dividing a sentence into words, counting a repeated word where it earns most, the sum and the medals are only tested.
- **Scores.** A find's score always follows from its sentence, its word and that list. When a win is called "in your collection", it's there with the score that its round gave it. That leaves out the time from a retouch that was refused or failed until the next save.
- **Records.** A word's record is the highest score among its finds, and it has none without a find. When a win is saved, it's a "New record" exactly when it wasn't in the file already, scores more than 0, and beats every other find for its word. Those words never stand for a win that's still waiting to be saved, for a sentence that lacks its word, or beside a higher score for that word. A retouch never brings them up. That it takes them away when it ties or lowers the record, or shows that the win is gone, is only tested.
- **Sorting.** The ranking for best first has each find once, by score and then with the newer first. Sorting changes nothing but the order and the highlight. That the page follows the order that you chose is only tested.
- **Playing again.** Starting a round, or asking about it, changes neither the collection nor the waiting wins. A word that's played again is in its round's list, which loses no word. Taking the word from the highlighted find is only tested.
- **A bad find's fault.** A fault is named exactly when a find's sentence or word breaks a rule, and it's one that the find really has. Picking out the first bad find in the file, and the wording, are only tested.

## What's checked as it runs

- Each find in collection.json is checked as it's read, to be a palindrome with its required word, and to have only characters that can be dug.

## What's only tested

- The screen and the keys. Random keys are played against a plain second game, which checks after each one that a breakthrough is offered exactly when it should be, that the score, the rock, the ✓, the suggestions, their ★ and the rock that they leave are right, and that Enter digs the highlighted word. That's in ASCII and at one screen size.
- The overview under the picture, as sentences grow to three lines, at three screen sizes.
- Whole scores, against a plain second scorer, on random texts and on every short one. The record, the list of words, the collection's page, scrolling a tall find and the retouch line are tested by examples.
- That 100,000 finds can be opened, sorted, added to and retouched. The script prints the times, and doesn't judge them. Starting took 0.2 s here, or 0.7 s with 24 words in each find, and sorting and digging took no time to speak of. Saving a retouch takes about as long as saving a win.
- That a dig of 100,000 characters, with its marks and a hint, takes under 300 MB and five seconds of processor time. A script draws them from the built-in list in several ways.
- That a capital is the same letter as its small form. The proofs take that from Unicode's tables, and a test tries every letter.
- Opening a word list, splitting it into entries and handing its words to the game. Also the order and marks of the suggestions, the hints, and that a drawn word can be won with.
- That a save's contents reach the disk, for a win and for a retouch. Tests try crashes, power cuts, a full disk, a damaged file and two games at once, signals while a win is waiting, and closing the terminal with keys typed ahead.
