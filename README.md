# Tunnels That Meet Midway

This is a game for the terminal that helps you write palindromes, which are sentences with the same letters forward and backward. Capitals, spaces and punctuation don't count. The ones that you finish are scored and kept in a collection, where each is called a find.

## How to play

Two crews dig toward each other through one sentence. The left crew adds words from its start, and the right crew from its end. The letters that one crew has dug and the other hasn't mirrored yet are the leftover rock. Here the right crew still has to mirror "on", so its next word has to end in "no":

     Step on ► ▓▓▒▓▓▓▓▓▒▓▓▓▓▓▓▓▒▓▓▓▓no ◄ pets

The game suggests words that fit the rock, and you can type your own, whether or not they're in its list. When the rock is gone or is itself a palindrome, you can break through, which finishes the sentence. Each round has a required word. You win if the finished sentence has that word, and it then goes into your collection.

To win a first round, build the game and start it with the required word "drawer":

    stet build
    tmp/main --word drawer

1. Type `Reward a` and press Enter. The leftover rock is "rewarda", and it's the right crew's turn.
2. Type `drawer.` and press Enter. Both crews type forward. The rock is now just "a", which is a palindrome.
3. Press Ctrl-T to break through. "Reward a drawer." scores 3, and the screen says "It's in your collection."

Ctrl-N then starts a new round, and Ctrl-Q quits. Without `--word`, the game draws the first word for you.

## Keys

| Key | What it does |
|-|-|
| Letters | Type a word or several, and narrow the suggestions |
| Enter | Dig the line or the chosen suggestion. On an empty line, break through |
| Up, Down, Page Up, Page Down | Choose a suggestion. ★ opens a breakthrough, and after × the list has no way to one |
| Tab | Change crews |
| Backspace | On an empty line, take the last dig back, and return the turn to its crew |
| Esc | Clear the line |
| Ctrl-T | Break through |
| Ctrl-G | Hint the next word of the shortest win |
| Ctrl-N, Ctrl-O, Ctrl-Q | New round, collection, quit |

In the collection, Up, Down, Page Up and Page Down move the highlight, Tab switches between newest first and best first, Enter starts a round with the highlighted find's word, and Esc goes back. In a find that's taller than the page, the arrow and page keys scroll through it first.

Ctrl-R in the collection retouches the highlighted find. It puts the sentence on a line, so that "madam im adam" can become "Madam, I'm Adam." You can change capitals, spaces and punctuation, so long as the find keeps its required word and doesn't repeat another. Enter saves it in place of the old text, and Esc cancels. Its score follows the new text, and your round stays as it was. If the file has been edited meanwhile, the find is retouched wherever it now is, and the retouch is refused if it's gone.

A new round asks first if it would drop a tunnel that hasn't won, or a line with a letter on it.

## Options

- `--words FILE` takes the place of the 1,800 built-in words. It's UTF-8 text, with spaces or line breaks between the words. Other alphabets work, with limits. A word is skipped if it has a mark that Unicode can't join to its letter, such as a Hindi vowel sign. A Hebrew final letter doesn't match its ordinary form, and I doesn't match Turkish ı. A list of 400,000 takes about three seconds at the start of each round, and again whenever the right crew gets the turn with no rock to match. A hint can take seven.
- `--word WORD` sets the first round's required word, and `--seed N` repeats a game's draws.
- `--data DIR` is the folder for collection.json. By default that's `$XDG_DATA_HOME/tunnels`, or else `~/.local/share/tunnels`. collection.json can't be a link out of its folder. To keep it somewhere else, point `--data` at the real folder.

## Scoring

A word's mirror is the letters at the same places, counted from the sentence's other end.

- A word earns nothing if it isn't listed, or if any of its mirror lies in a word that isn't.
- Otherwise it earns 1 if its mirror is exactly one whole word, as with "step" and "pets".
- Otherwise it earns a point for each of its letters.

The score is the sum, with a repeated word counted once, where it earns most. From 10 it's bronze, from 20 silver and from 30 gold. "Top, top spot, pot" scores 8:

| Word | Its mirror | Points |
|-|-|-|
| Top | the whole word "pot" | 1, which doesn't count, since top earns more below |
| top | the end of "spot" | 3 |
| spot | "top" and the start of "spot" | 4 |
| pot | the whole word "Top" | 1 |

"cider redic" scores 0, since redic isn't listed, and "red I cider" scores 9.

Listed means in the built-in list or the one from `--words`, or being the sentence's own required word. Spaces divide a sentence into parts. A part with just the letters of a listed word is one word, as "yo-yo" may be, and any other is divided again at its symbols and punctuation, apart from apostrophes.

A word's record is the highest score among its finds, and it's shown beside the required word. Scores aren't saved, so another list gives your finds other scores.

## Limits

- The screen is best at 80 by 24 or more.
- An Alt key counts as Esc and a key. So Alt-B, which many terminals send for Option-Left, clears the line or drops a retouch, and then is a b.
- From about 400 characters, the finished screen cuts things short at 80 by 24: the words' points, the reason that a save failed, and then the sentence itself.
- A collection that goes missing counts as empty, even during a game. The next win starts a new file.
- A dig can be of any length, and one of 100,000 characters takes under a second with the built-in list. But a terminal that doesn't mark a paste as one sends it a key at a time, which takes seconds for 10,000 characters and minutes for 100,000.
- A collection of 100,000 finds takes under a second to open. Sorting it is instant, and saving a retouch takes about as long as saving a win.
- If another game is saving, the screen can freeze for up to three seconds at a win or a retouch.

## What's proved

`stet prove` proves these of the game's state, and of the contents that it prepares for collection.json. The proofs don't cover the screen, the keys or the disk. They take Unicode's tables and the libraries as given, and say nothing about a step that panics, runs out of memory or never ends.

- A finished sentence is the one that you dug, and has the same letters forward and backward.
- The rock is exactly the unmatched letters. Words are dug exactly when they fit it, and every dig can be taken back.
- The suggestions are exactly the words of the round's list that fit and begin with what you've typed. A crew that's ahead gets none.
- Once you've dug something, you can break through exactly when the rock is a palindrome. That's a win exactly when the sentence has the required word.
- A new round only drops what you've dug or typed if you've just won, or have been asked.
- A win waits until a save of it has succeeded. A save keeps the file's finds in order, adds each new win once, and can be read back. Nothing is prepared for a damaged file.
- A retouch changes one find at most, which has the sentence and the word that you chose. It keeps that find's word and letters, and makes no repeat. It only reaches the collection's page once it's been saved.
- A saved win counts as "in your collection" exactly when the file, as last read, has that very sentence for that word. It scores there what it scored in its round.
- At its place in a sentence, a word earns just what the three rules of scoring say.
- A word's record is its finds' highest score. A save sets a new record exactly when it adds a win that scores above 0 and beats the word's other finds.
- Sorting the collection or starting a round changes neither the collection nor the wins that wait to be saved.

`stet prove --list-claims` lists every claim, including the smaller ones that are left out here.

## What's checked as it runs

Each find in collection.json is checked as it's read, to be a palindrome that has its required word and only characters that can be dug.

## What's only tested

`stet test --scripts` runs the tests.

- The screens and the keys are tested by examples. Random keys are also played against a plain second game, in ASCII and at one screen size.
- That a save reaches the disk, before any later key is acted on, is only tested, so "a find is never lost" isn't proved. The tests try crashes, power cuts, a full disk, signals, a closed terminal and two games at once.
- Whole scores are compared with a plain second scorer. That covers dividing a sentence into words, counting a repeated word once, and the sum. The medals are tested by examples.
- Tests cover that the retouch which is saved is the text that you typed, and trying it again after a failure. They also cover reading the file after that, the choice between "You've retouched it" and "It's no longer", and just when a retouch takes "New record" away.
- Tests cover reading a word list, the order and marks of the suggestions, the hints, and that a drawn word can be won with. One tries every letter, to see that a capital is the same as its small form.
- Tests cover the order of the collection's page, which word is played again, and which find a damaged file's message names.
- Scripts play the built game with 100,000 finds, with a list of 400,000 words, and with digs of 100,000 characters. Only the digs' cost is judged, and has to be under 300 MB and five seconds of processor time.
