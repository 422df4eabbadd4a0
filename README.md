# Tunnels That Meet Midway

A palindrome game for the terminal. Two crews dig toward each other through one sentence, the left crew from its start and the right crew from its end. The letters that one crew has dug and the other hasn't mirrored yet are the leftover rock. When the rock is itself a palindrome you can break through, and if the sentence has the round's required word, it goes into your collection.

     Step on ► ▓▓▒▓▓▓▓▓▒▓▓▓▓▓▓▓▒▓▓▓▓no ◄ pets

## Running it

    stet build
    tmp/main
    tmp/main --word drawer

For a first win with that last command, type `Reward a`, Enter, `drawer.`, Enter, and then Ctrl-T. The screen is best at 80 by 24 or more.

| Key | What it does |
|-|-|
| Letters | Type a word or several, and narrow the suggestions. Both crews type forward |
| Enter | Dig the line or the chosen suggestion. On an empty line, break through |
| Up, Down, Page Up, Page Down | Choose a suggestion. ★ opens a breakthrough, and after × the list has no way to one |
| Tab | Change crews |
| Backspace | On an empty line, take the last dig back |
| Esc | Clear the line |
| Ctrl-T | Break through |
| Ctrl-G | Hint the next word of the shortest win |
| Ctrl-N, Ctrl-O, Ctrl-Q | New round, collection, quit |

In the collection, Up, Down, Page Up and Page Down move the highlight, Tab switches between newest first and best first, Enter starts a round with the highlighted find's word, and Esc goes back. In a find that's taller than the page, the arrow and page keys scroll through it first.

Ctrl-R in the collection puts the highlighted find's sentence on a line, so that "madam im adam" can become "Madam, I'm Adam." You can change capitals, spaces and punctuation, so long as the find keeps its required word and doesn't repeat another. Enter saves it in place of the old text, and Esc cancels. Its score follows the new text.

- `--words FILE` takes the place of the 1,800 built-in words. It's UTF-8 text, with spaces or line breaks between the words. Other alphabets work, with limits. A word is skipped if it has a mark that Unicode can't join to its letter, such as a Hindi vowel sign. A Hebrew final letter doesn't match its ordinary form, and I doesn't match Turkish ı. A list of 400,000 takes about three seconds at the start of each round, and again whenever the right crew gets the turn with no rock to match. A hint can take five.
- `--word WORD` sets the first round's required word, and `--seed N` repeats a game's draws.
- `--data DIR` is the folder for collection.json. By default that's `$XDG_DATA_HOME/tunnels`, or else `~/.local/share/tunnels`. collection.json can't be a link out of its folder. To keep it somewhere else, point `--data` at the real folder.

## Scoring

A word's mirror is the letters at the same places, counted from the sentence's other end.

- A word earns nothing if it isn't listed, or if any of its mirror lies in a word that isn't.
- Otherwise it earns 1 if its mirror is exactly one whole word, as with "step" and "pets".
- Otherwise it earns a point for each of its letters.

The score is the sum, with a repeated word counted once, where it earns most. From 10 it's bronze, from 20 silver and from 30 gold. "Top, top spot, pot" scores 8:

| Word | Its mirror | Points |
|-|-|-|
| Top | the whole word "pot" | 1, which doesn't count, since top earns more below |
| top | the end of "spot" | 3 |
| spot | "top" and the start of "spot" | 4 |
| pot | the whole word "Top" | 1 |

"cider redic" scores 0, since redic isn't listed, and "red I cider" scores 9.

Listed means in the built-in list or the one from `--words`, or being the sentence's own required word. Spaces divide a sentence into parts. A part with just the letters of a listed word is one word, as "yo-yo" may be, and any other is divided again at its symbols and punctuation, apart from apostrophes.

A word's record is the highest score among its finds, and it's shown beside the required word. Scores aren't saved, so another list gives your finds other scores.

## What's proved

- **Sentences.** A finished sentence is the one that was dug, has the same letters forward and backward, and has nothing else but spaces and punctuation. That stays true for as long as the game is on its finished screen.
- **Digging.** The leftover rock is exactly the unmatched letters. A dig is accepted if and only if the two ends still mirror each other with it. Its words then join that crew's end, the other end stays as it was, and the turn goes to the crew that's behind. Taking it back restores the tunnel and the turn, and is possible until the tunnel is untouched.
- **Suggestions.** A round holds exactly the listed words that fit, for the tunnel as it is and the crew whose turn it is, or none if that crew is ahead. Typing narrows them to exactly those that begin with the typed letters.
- **The word list.** Reading it keeps every entry that can be dug. A game's list has each word that the game was started with, or one with the same letters whose spelling takes no more bytes.
- **Breakthroughs.** Once anything is dug, one is available exactly when the rock is a palindrome. Trying when there's none changes nothing but the notice.
- **The required word.** It's found exactly when its letters come in a row with no space among them, and on each side there's either no other letter, or a space, a symbol or punctuation other than an apostrophe before the next one. So a word that's alone between spaces always counts. Breaking through puts the sentence up for saving exactly when it's found, which is also when the round reports it for the ✓. Nothing else puts a sentence up for saving.
- **New rounds.** A new round is only started if the tunnel is untouched, it has just won, or the question of giving it up is open. Answering no closes the question and changes nothing else.
- **The collection.** Every find is a palindrome that has letters and its required word. A win waits to be saved, just once, until a save has returned it, and only then is its status "in your collection". The contents that are worked out for saving wins have the file's old finds in order, each new win once and nothing else, and they read back. None are worked out if the file is damaged. Nothing but saving wins or a retouch changes a file.
- **Retouching.** The line opens for the highlighted find, and what Enter puts up for saving is for the line's find and repeats no waiting win. A text gets that far only if, tidied as a dig is, it can be dug and has the find's letters and its word. The contents that are worked out for it read back, and differ from the file's old finds in just one, which had the chosen find's text and word, and is the very one if that's still in its place. Every find keeps its word, its letters and its place, and none becomes a repeat. None are worked out if the file is damaged, and they always are if the find is still in its place and the text is no repeat. The step that saves a retouch changes the collection only after the save has succeeded, and then to what the save returned, with the highlight on the retouched find. The round, its line and the waiting wins stay as they were, and no record is announced. Closing the line on unchanged text, keeping it open after a refusal, and following a find that an editor has moved are only tested.
- **Points.** Given a sentence's words, each earns at its place just what the three rules above say. A word counts as listed exactly when it's the sentence's required word or was in the list that the game was started with, whatever joins that list later. No word is credited with more than its letters, or with anything if it isn't listed. Dividing a sentence into words, counting a repeated word where it earns most, the sum and the medals are only tested.
- **Scores and records.** Each find's score is always what its sentence and its word's letters score by that list, so a sentence that's "in your collection" is there with the score that its round gives it, unless it's been retouched, when it's there with the same letters. A word's record is the highest score among its finds, and it has none without a find. A saved win is a new record exactly when it scores more than 0 and more than every other find for its word after the save, and isn't among those that the save reports as old. The old finds are worked out as just the ones in the contents that the save read. A sentence that isn't saved is never a new record, and nor is one whose word has a higher score, even after a retouch. That a retouch which ties or lowers the record takes "New record" away is only tested.
- **Sorting and playing again.** The ranking for best first has each find once, by score and then with the newer first. Sorting changes nothing but the order and the highlight. Starting a round, and asking about it, change neither the collection nor what's waiting to be saved. A round for a word that's played again has that word in its list, and loses none. Taking the word from the highlighted find is only tested.
- **A bad find's fault.** Given a find's sentence and word, a fault is named exactly when they break one of those rules, and it's one that they really have. Picking out the first bad find in the file, and the wording, are only tested.

The proofs stop at the game's state and at those contents. They take Unicode's tables and the libraries as given, and say nothing about a call that panics or never ends.

## What's checked as it runs

- Each find in collection.json is checked as it's read, for all that's said of a find above.

## What's only tested

- The screen and the keys. Random keys are played against a plain second game, which checks after each one that a breakthrough is offered exactly when it should be, that the score, the rock, the ✓, the suggestions, their ★ and the rock that they leave are right, and that Enter digs the highlighted word. That's in ASCII and at one screen size.
- The overview under the picture, as sentences grow to three lines, at three screen sizes.
- Whole scores, against a plain second scorer, on random texts and on every short one. The record, the list of words, the collection's page, scrolling a tall find and the retouch line are tested by examples.
- That 100,000 finds can be opened, sorted, added to and retouched. The script prints the times, and doesn't judge them. Starting took 0.2 s here, or 0.7 s with 24 words in each find, and sorting and digging took no time to speak of. Saving a retouch takes about as long as saving a win.
- That a capital is the same letter as its small form. The proofs take that from Unicode's tables, and a test tries every letter.
- Opening a word list, splitting it into entries and handing its words to the game. Also the order and marks of the suggestions, the hints, and that a drawn word can be won with.
- That a save is started, and that its contents reach the disk, for a win and for a retouch. Tests try crashes, power cuts, a full disk, a damaged file and two games at once, and signals while a win is waiting.
