# Reviews

## 2027-01-09, at dbcca4d

I found two small bugs. Both need collection.json to be changed from outside while a game is running. I found none in ordinary play.

### What I tried
All of it was in the built program, on a pseudo-terminal.
- Digs with quotes, accents, emoji, Chinese, ß and no-break spaces, and pastes with line breaks and tabs.
- Retouching with every key on the open line, and scrolling among finds of mixed heights, with resizes. Also 25 games of 1,500 random keys, on screens as small as one row or one column.
- Fifteen damaged or odd collection files, links, and odd values for `--data` and `XDG_DATA_HOME`.
- A file that's replaced or moved away during a game, a failed disk sync, and signals or a closed terminal while a win is waiting.
- Eight games winning at once, which kept all 40 wins, and two games retouching one find.
- Word lists that are empty, have other encodings, or have 400,000 made-up words, and sentences of up to 20,001 words.

### Bugs

**1. The finished screen says "It's in your collection." of a win that the game has seen is gone.**
- Input: the file's finds, oldest first, are "Top spot!" for spot and "noon" for noon. Start with `--word spot`, and win with `top spot`. Put the old file back, so that the win is gone. Press Ctrl-O, Down, Ctrl-R, `!` and Enter, which retouches "noon", and then Esc.
- Right answer: "It's no longer in your collection." NOTES.md says of a retouch, "If the file turns out to have lost the win, that screen says so." The win was never retouched, and "Top spot!" is another sentence.
- What it did: it said "It's in your collection.", under "Collected: 2". After quitting, the file has only "Top spot!" and "noon!". The player isn't warned to break through again. With a win whose letters no other find has, the message is right.

**2. A retouch that should be refused is shown as saved, and the highlight goes to another find.**
- Input: the file's finds, oldest first, are "top spot" and "Top spot!", both for spot. Start the game, and then swap the two in the file. Press Ctrl-O, Down and Ctrl-R, which puts "top spot" on the line. Change it to `Top spot!`, and press Enter.
- Right answer: it's refused with a reason, and the text stays on the line, since I already have that sentence for spot (NOTES.md, and case 4 of the ticket).
- What it did: the line closed with no complaint, "top spot" was unchanged, and the highlight was on the other find, "Top spot!". No data was lost.
- The same happens if "top spot" is deleted from the file and not swapped, though NOTES.md says that a retouch is refused if an editor has removed its find.

### For the owner to decide
I saw each of these. They look deliberate or are far from ordinary play, but could hurt a player.
- **A very long dig takes gigabytes.** With `--word noon`, paste "step" N times, "noon", and "pets" N times, with spaces between, and press Enter. For N = 1,000 that takes 0.1 s and 74 MB, for 5,000 it's 2.4 s and 1.6 GB, and for 10,000 it's 11 s and 6.2 GB. A palindrome of 20,001 varied listed words, which is 100 KB, passed 9 GB before I stopped it. Nothing limits a dig's length, or warns of this.
- **"Not saved" can be untrue of a retouch.** If the disk reports a failure just after the file was replaced, the screen has the old text and the file has the new, though the ticket says that the find is then as it was. Enter on the same text succeeds. Any other text is refused as "changed or removed outside this game".
- **A file that goes missing during a game counts as empty.** Start with four finds, move collection.json away, and win. The game makes a new file with just that win, and the only sign is "Collected: 1". Moving the old file back would then replace the win.
- **A retouch can be refused though its find is untouched.** Start with "noon", "top spot" and "Top spot!", and delete "noon" from the file. Retouching "top spot" then says that it "has been changed or removed". The advice is to restart, which drops the round.
- **A retouched sentence can come back bare.** Win again with a collected "top spot" while the file is damaged, mend the file, retouch that find to `top spot.` and quit. The collection has both.
- **Some real palindromes can't be won with.** As NOTES.md says, מים and "Işı" get no breakthrough, and Hindi vowel signs and ❤️ are refused. For ❤️, the character that the message quotes is invisible. It doesn't say that the apostrophe ʼ (U+02BC) counts as a letter, so "Madam, Iʼm Adam" gets no breakthrough either.
- **Ctrl-Q drops a round in progress without asking,** though Ctrl-N asks.
