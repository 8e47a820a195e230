# Reviews

## 2027-01-07, of 9b9e9b5
No list, count or weight differed from the written rules, and nothing panicked or was lost. There's one slow page, and one small fault in a message.

### What was tried
All of it was on the built program, in a terminal.
- 6,242 files from `p` and `d`, for every source of 300 random mills with rework, gaps and transfers of 0 kg. Each matched a separate model, word for word.
- About 70 odd records: stray quotes, odd weights with each separator, other encodings and line endings, and files that were cut short, doubled or swapped.
- 48,000 random keys and pastes, with the screen resized down to one row. Also searches in other scripts, and long names.
- Saving over a link, a dangling link and a folder, into a deleted folder, past a limit on file size, and from three programs at once.
- Mills of up to 400,000 cartons, with several patterns of splits and rework.

### Bugs
**1. Shared sources take half a minute on 200,000 cartons, if the mill has two packing lines.** Each roll below is split between two batches, one for each line. Every tenth carton passes 5 kg on to the next such carton on its line. No weight is flagged.

```python
import sys
cartons, lines = map(int, sys.argv[1:])
with open("lots.csv", "w") as l, open("transfers.csv", "w") as t:
    l.write("lot,stage,kg,customer\n")
    t.write("from,to,kg\n")
    for y in range(cartons // 200): l.write(f"Y-{y},yarn,10000,\n")
    for d in range(cartons // 20): l.write(f"D-{d},batch,1000,\n")
    for r in range(cartons // 2):
        l.write(f"R-{r},roll,100,\n")
        t.write(f"Y-{r // 100},R-{r},100\nR-{r},D-{r // 10},50\nR-{r},D-{r // 10 ^ 1},50\n")
    last = {}
    for c in range(cartons):
        l.write(f"C-{c},carton,48,Hotel {c % 500}\n")
        t.write(f"D-{c // 20},C-{c},48\n")
        if c % 10 == 0:
            line = c // 20 % lines
            if line in last: t.write(f"C-{last[line]},C-{c},5\n")
            last[line] = c
```

Run that with `200000 2`, and load the files. Type `/C-199990`, Enter, `b` and `s`. For another size, mark the tenth carton from the end.

The page should open in about a second. README.md gives that for this size with one carton in ten reworked, and the ticket on rework asked that pages "stay about as quick" then. Instead the screen freezes:

| Cartons | Lines | Loading | `s` |
|-|-|-|-|
| 200,000 | 1 | 0.6 s | 0.08 s |
| 100,000 | 2 | 0.3 s | 3.8 s |
| 200,000 | 2 | 0.6 s | 30 s |
| 400,000 | 2 | 1.2 s | 167 s |

The wait comes again for each mark on that page, and on going back to it with Esc.

**2. One letter that isn't UTF-8 is refused without its line.** On line 22 of the sample's lots, change the customer to `Hôtel Alpin`, and save the file as Windows-1252, as a spreadsheet often does. Refusing it is right, but README.md and rule 5 of NOTES.md say that a mistake comes with its line. The program only says `can't read "lots.csv": it isn't UTF-8 text`, which doesn't help to find one pasted name in a long file. Likewise, a header that lacks a column is blamed on line 1, even when it follows two blank lines.

### For the owner to decide
Each of these follows the written rules, but could mislead. They start from the sample.
1. **A transfer of 0 kg can put a carton under the wrong batch.** Add `D-301,C-406,0`. Y-101's list by dye batch then has all 46 kg of C-406 under D-301, though every towel in it is from D-303. NOTES.md counts such a transfer, but the ticket says "never shown under a batch that none of its towels came from".
2. **A group's weight isn't what was packed from its batch,** which is what the ticket wanted to tell the lab. On R-202's list, D-301 has 138.5 kg, though only 120 kg went into cartons from it. This is the open question in NOTES.md.
3. **A carton can be shown under a batch that isn't suspect, with nothing to say so.** Leave out the transfer into C-409, and add a carton C-412 of 20 kg, with 19 kg from C-409 and 1 kg from D-301. C-409's file begins its groups with "Dye batch D-301: 1 carton, 20 kg".
4. **A batch that was all re-dyed isn't named in the file.** Send all of D-303 into a new D-305, and pack C-406 and C-407 from that. R-204's file names only D-305, so the lab isn't told of the first dyeing.
5. **The shared sources never warn of a gap.** Leave out `D-302,C-404,48`, and mark C-401 and C-404 bad. The page says "No source leads to all of them.", without saying that C-404 has no recorded source.
6. **One missing transfer of several hides cartons without a warning.** Leave out `R-202,D-302,47.5`. R-202's list loses C-404 and C-405, and with C-401 and C-404 bad, R-202 isn't a shared source. The only sign is a weight flag on D-302, which neither page shows by name. This was settled earlier as no gap.
7. **A transfer that's entered twice can take a customer off a recall.** Add a carton C-412 of 20 kg, and enter `C-409,C-412,25` twice. D-304's file shows C-409 as "(emptied)", and no longer names Linen & Co. C-409 is flagged on the screen, but the file has no flags.
8. **Long names lose their ends at 80 columns.** Rename the cartons as in `SSCC 00 3 4012345 000000401`, and repack one into another. Its trace shows both as `SSCC 00 3 4012345 00000…`. Printed lists have the whole names.

## 2027-01-07, a second review, of d330374
The code is the same as above, so those bugs are still open. This review looked elsewhere. It found two more, both in loading, and neither is silent. No page or list differed from the written rules, and nothing panicked or was lost.

### What was tried
All of it was on the built program.
- 40 random mills with rework and gaps, each with 250 rounds of keys, clicks, pastes and typing ahead. After each, the screen's rows, counts and highlighted row matched a separate model.
- 1,500 pairs of files with one mistake at a known line, among blank lines and notes of several lines. Also about 30 odd rows, mostly with invisible characters.
- Records reached through links and pipes, or changed while in use. Signals, Ctrl-Z, odd terminals, and lots whose names give the same file name.
- Killing the program while it saves, which never left part of a list under a list's name.
- 200,000 cartons with Greek, Korean and Vietnamese customers, and with 16 more patterns of rework on one packing line. No page or print took much over a second.

### Bugs
**1. Records can't be loaded through a link that leads out of the working folder.** That's a natural way to keep the printed lists in one's own folder, and the records on a shared drive. From the project's top:

    top=$PWD; cd "$(mktemp -d)"
    ln -s "$top/sample" records
    "$top/tmp/main" records/lots.csv records/transfers.csv

They should load, since the user named them and can read them. Instead the program exits with 1 and `can't read "records/lots.csv": access is denied`, after advice on editing package.stet that's meant for a programmer. A link to a single file is refused too. The same files load by their real paths, or through the same link if the program is started in a folder that doesn't hold it.

**2. A ditto mark is blamed on a later line that has nothing wrong with it.** In the sample's lots, change the note on line 8 to a bare `"`. Change the note on line 23 to `"Hand towels, sand"`, which loads by itself.

The message should give line 8, since README.md and rule 5 of NOTES.md say that a mistake comes with its line, and README.md names this very mistake. Instead it's `"lots.csv", line 23: there's text after a cell's closing quote`. It gives the line of the next quoted cell, however far off that is. Without the change to line 23, it rightly gives line 8.

### For the owner to decide
Each of these follows the written rules, but could mislead. They start from the sample.
1. **A stray mark can hide the cause, and is hard to find.** Mark C-401 and C-404 bad, and find C-407. Then type `Harbor`, forgetting the `/`. Its `b` marks C-407 bad, and R-202 leaves the shared sources. The count at the top goes to 3, but no page lists the marked cartons, and a search for `bad` finds none.
2. **A list can be out of date when it's printed.** While the program is open, add a carton from D-301 to both files. R-202's list still prints without it, and without a warning. README.md says that the records are read at the start, but the file has no date or time to show when that was.
3. **A customer that means "none" counts as a customer.** Give C-405 the customer `N/A`, or `(not shipped)` as the lists write it. R-202's file says "5 shipped to 3 customers, 0 not shipped", in the second case above a row that says "(not shipped)".
4. **Good towels count twice in the ranking once they're repacked.** Repack all of the good carton C-408 into a new C-410, and mark that good too. With C-404 bad, R-203 goes from 1 good carton to 2, though they're the same towels.
5. **An empty list says "None of it is packed yet.", even when that isn't known.** Leave out the transfers from D-303. Its page says so right under the warning that 2 other cartons can't be ruled out.
6. **Two lots' files can look like two printings of one list.** Rename R-201 as `R/202`, and print R-202's list and then that one. It's saved as affected-R-202.2.txt. The title inside is right.
7. **An invisible direction mark splits a customer.** Put U+200E, which can come with pasted text, after C-403's customer. R-202's file counts 3 customers and shows 2. In a lot's name, that character is refused.
