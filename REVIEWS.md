# Reviews

## 2027-01-09, at dbcca4d

I found two small bugs. Both need collection.json to be changed from outside while a game is running. I found none in ordinary play.

### What I tried
All of it was in the built program, on a pseudo-terminal.
- Digs with quotes, accents, emoji, Chinese, ß and no-break spaces, and pastes with line breaks and tabs.
- Retouching with every key on the open line, and scrolling among finds of mixed heights, with resizes. Also 25 games of 1,500 random keys, on screens as small as one row or one column.
- Fifteen damaged or odd collection files, links, and odd values for `--data` and `XDG_DATA_HOME`.
- A file that's replaced or moved away during a game, a failed disk sync, and signals or a closed terminal while a win is waiting.
- Eight games winning at once, which kept all 40 wins, and two games retouching one find.
- Word lists that are empty, have other encodings, or have 400,000 made-up words, and sentences of up to 20,001 words.

### Bugs

**1. The finished screen says "It's in your collection." of a win that the game has seen is gone.**
- Input: the file's finds, oldest first, are "Top spot!" for spot and "noon" for noon. Start with `--word spot`, and win with `top spot`. Put the old file back, so that the win is gone. Press Ctrl-O, Down, Ctrl-R, `!` and Enter, which retouches "noon", and then Esc.
- Right answer: "It's no longer in your collection." NOTES.md says of a retouch, "If the file turns out to have lost the win, that screen says so." The win was never retouched, and "Top spot!" is another sentence.
- What it did: it said "It's in your collection.", under "Collected: 2". After quitting, the file has only "Top spot!" and "noon!". The player isn't warned to break through again. With a win whose letters no other find has, the message is right.

**2. A retouch that should be refused is shown as saved, and the highlight goes to another find.**
- Input: the file's finds, oldest first, are "top spot" and "Top spot!", both for spot. Start the game, and then swap the two in the file. Press Ctrl-O, Down and Ctrl-R, which puts "top spot" on the line. Change it to `Top spot!`, and press Enter.
- Right answer: it's refused with a reason, and the text stays on the line, since I already have that sentence for spot (NOTES.md, and case 4 of the ticket).
- What it did: the line closed with no complaint, "top spot" was unchanged, and the highlight was on the other find, "Top spot!". No data was lost.
- The same happens if "top spot" is deleted from the file and not swapped, though NOTES.md says that a retouch is refused if an editor has removed its find.

### For the owner to decide
I saw each of these. They look deliberate or are far from ordinary play, but could hurt a player.
- **A very long dig takes gigabytes.** With `--word noon`, paste "step" N times, "noon", and "pets" N times, with spaces between, and press Enter. For N = 1,000 that takes 0.1 s and 74 MB, for 5,000 it's 2.4 s and 1.6 GB, and for 10,000 it's 11 s and 6.2 GB. A palindrome of 20,001 varied listed words, which is 100 KB, passed 9 GB before I stopped it. Nothing limits a dig's length, or warns of this.
- **"Not saved" can be untrue of a retouch.** If the disk reports a failure just after the file was replaced, the screen has the old text and the file has the new, though the ticket says that the find is then as it was. Enter on the same text succeeds. Any other text is refused as "changed or removed outside this game".
- **A file that goes missing during a game counts as empty.** Start with four finds, move collection.json away, and win. The game makes a new file with just that win, and the only sign is "Collected: 1". Moving the old file back would then replace the win.
- **A retouch can be refused though its find is untouched.** Start with "noon", "top spot" and "Top spot!", and delete "noon" from the file. Retouching "top spot" then says that it "has been changed or removed". The advice is to restart, which drops the round.
- **A retouched sentence can come back bare.** Win again with a collected "top spot" while the file is damaged, mend the file, retouch that find to `top spot.` and quit. The collection has both.
- **Some real palindromes can't be won with.** As NOTES.md says, מים and "Işı" get no breakthrough, and Hindi vowel signs and ❤️ are refused. For ❤️, the character that the message quotes is invisible. It doesn't say that the apostrophe ʼ (U+02BC) counts as a letter, so "Madam, Iʼm Adam" gets no breakthrough either.
- **Ctrl-Q drops a round in progress without asking,** though Ctrl-N asks.

## 2027-01-09, second review, at 7f98030

I found one small bug, which needs a very large word list. I found none with the built-in list. The code hasn't changed since the review above, so its findings still stand.

### What I tried
All of it was in the built program, under tmux, and away from what the review above tried.
- Hints, ★ and ×, against a search of my own: 120 rounds with the built-in list, and 90 with small lists that use only a, b and c. All 860 hints and about 19,000 marks agreed, and each of the built-in list's drawn words kept the rule in NOTES.md.
- Keys that are typed ahead while the game is busy, Ctrl-Z and `fg` with another game winning meanwhile, Alt keys, and other keys and a paste in the give-up question.
- The finished screen with sentences of up to 850 characters, with and without a failed save. Also long rock, a 45-letter required word, Chinese, invisible characters, and screens of 80 by 10 and 40 by 16.
- 450 random moves among 40 finds of mixed heights, including Home and End, with retouches between them. The highlight stayed in view, and Ctrl-R took its find. A find of 20,001 words scrolls and is retouched at once.
- Word lists through links and pipes, one with 12 words, and one with 138,000 from real text. Also odd `--seed` and `--word` values, redirected input and output, `NO_COLOR` and `TERM=dumb`.
- Collections that are badly merged, have the same find twice, or are linked within their folder, and a save that's stopped by a limit on file size.

### Bugs

**1. With a large list, keys that are typed ahead hold up a win's save, and closing the terminal then loses the win.**
- Input: make a list with `python3 -c "import random as r; r.seed(1); print(*(''.join(r.choices('abcdefghijklmnopqrstuvwxyz', k=r.randint(3, 10))) for _ in range(400000)))" > big.txt`. Start with `--words big.txt --word spot --seed 1` and an empty data folder, and dig `spot` and `tops`. Send Ctrl-T and four Ctrl-Ns together, and close the terminal 1.5 s later.
- Right answer: "spot tops" is in the collection. By rule 4 of NOTES.md, a breakthrough with the required word is collected, and the game had gone on from this one to the new rounds.
- What it did: it ran for 5 s more, and ended with no collection.json. With another list of that size, and SIGHUP in place of closing, it exited with 129, and printed neither the sentence nor a warning. If it's left alone, the win is saved only after all of those keys, which took up to 13 s.
- It happens at a player's pace too. Press Tab, which freezes the game for a few seconds, and type the keys meanwhile. With a more English-like list of 400,000, Ctrl-T, Ctrl-N and Ctrl-G were enough.
- The screen stays frozen throughout, so it never says that the win was saved. I lost nothing with the built-in list, or when the keys came 0.3 s apart and the game wasn't already busy.

### For the owner to decide
I saw each of these. They look deliberate, or no rule covers them, but they could hurt a player.
- **A small list can give the same word in every round.** With the list `cat dog horse ewe lion tiger zebra monkey rabbit sheep goat mouse`, twelve Ctrl-Ns all drew "ewe", the only word that it can win with. Ctrl-N seems to do nothing, and nothing says why.
- **Alt keys throw the line away,** since they're read as Esc and a key. Type `a drawer` and press Alt-B, which many terminals send for Option-Left, and the line is just "b". Alt-Backspace clears the line and also takes back the last dig. On the retouch line, Alt-B drops the retouch.
- **A whole sentence on the line can go without a question.** Type `Reward a drawer` as the first dig, without Enter. Open the collection, retouch a find, and press Enter twice. The second Enter starts that find's round, and the line is gone. Ctrl-N does the same after Backspace has taken back the only dig, and Ctrl-G replaces the line with no undo.
- **A list's capitals can win over its ordinary words.** With `NO No ON no on pets step`, as a sorted dictionary has them, the suggestions are "NO" and "ON", and never "no" or "on".
- **A long sentence crowds the finished screen.** At 80 by 24, from seven lines (about 450 characters), a failed save is cut to one line, as in "Not saved: can't read collection.json in …: find 1, “Step…". That hides the fault and "Enter tries again". The words' points go too, with no "and 3 more". From eight lines, the sentence's own end is cut, though NOTES.md says that it gets the room first.
