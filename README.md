# Tunnels That Meet Midway

A palindrome game for the terminal. Two crews dig toward each other through one sentence, the left crew from its start and the right crew from its end. The letters that one crew has dug and the other hasn't mirrored yet are the leftover rock. When the rock is itself a palindrome you can break through, and if the sentence has the round's required word, it goes into your collection.

     Step on ► ▓▓▒▓▓▓▓▓▒▓▓▓▓▓▓▓▒▓▓▓▓no ◄ pets

## Running it

    stet build
    tmp/main
    tmp/main --word drawer

For a first win with that last command, type `Reward a`, Enter, `drawer.`, Enter, and then Ctrl-T. The screen is best at 80 by 24 or more.

| Key | What it does |
|-|-|
| Letters | Type a word or several, and narrow the suggestions. Both crews type forward |
| Enter | Dig the line or the chosen suggestion. On an empty line, break through |
| Up, Down, Page Up, Page Down | Choose a suggestion. ★ opens a breakthrough, and after × the list has no way to one |
| Tab | Change crews |
| Backspace | On an empty line, take the last dig back |
| Esc | Clear the line |
| Ctrl-T | Break through |
| Ctrl-G | Hint the next word of the shortest win |
| Ctrl-N, Ctrl-O, Ctrl-Q | New round, collection, quit |

- `--words FILE` takes the place of the 1,800 built-in words. It's UTF-8 text in any alphabet, with spaces or line breaks between the words. A list of 400,000 takes about three seconds at the start of each round.
- `--word WORD` sets the first round's required word, and `--seed N` repeats a game's draws.
- `--data DIR` is the folder for collection.json. By default that's `$XDG_DATA_HOME/tunnels`, or else `~/.local/share/tunnels`.

## What's proved

- A finished sentence has the same letters forward and backward, and so does every sentence that's saved. The file is checked for that as it's read.
- The leftover rock is exactly the unmatched letters. A dig is accepted if and only if the two ends still mirror each other with it, and then it adds its letters and loses none.
- Every suggestion that a round holds fits, for the tunnel as it is and the crew whose turn it is. The search for them misses no listed word that fits.
- Once anything is dug, a breakthrough is available exactly when the rock is a palindrome.
- Breaking through puts the sentence up for saving exactly when the required word is found in it. Finding that word is only tested.

## What's only tested

- The screen and the keys, including that they show the suggestions and the breakthrough above.
- Reading a typed line or a word list, the order and marks of the suggestions, the hints, and that a drawn word can be won with.
- Saving. Tests try crashes, power cuts, a full disk, a damaged file and two games at once.
