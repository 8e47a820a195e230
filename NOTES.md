# Notes

## Open questions
There are none.

## Rules that must always hold
1. A shared source is listed only if every carton that I marked bad was made from it, and no such source is left out, however long the rework and in whatever order it's recorded. No carton was made from itself.
2. Shared sources are ranked by how few good cartons came from each, and a good carton counts once.
3. A printed list, plain or by dye batch, names each affected carton exactly once, however many routes reach it, and names no other carton. A carton is never shown under a batch that none of its towels came from. One of several batches is shown with its whole weight under the first of its suspect batches in the lots, and the closing lines name its other suspect batches.
4. A step that yields more weight than it received is flagged, and no other step is.
5. Each row of the records becomes its own lot or transfer. One that can't be understood is refused and never skipped, since that could hide a carton from me. The refusal gives the line on which the faulty row or cell begins, except that a file that isn't UTF-8 is refused with no line.
6. My records and the lists that I've already printed are never changed.
7. Each page is for my marks as they are now, and marking one carton leaves the others alone.
8. A list warns exactly when a gap could hide a carton from it, and the shared sources warn exactly when a bad carton is a gap or was made from one. Both counts are exact.
9. A list never weighs repacked towels twice: each carton counts only for what's left in it. The list's totals, and each group's, are the number and the weight of the rows under them.
10. Records with a loop never load, and no others are refused as one.
11. A list names the customer of every shipped carton on it, unless exactly that carton's weight was repacked.

## Other rules

### Loading
- In the names of lots and customers, the zero-width characters U+200B, U+2060 and U+FEFF are dropped, as is white space at either end, and each other run of it is one space. Names are compared, searched for, shown and printed that way.
- Two lots can't have the same name, and a lot's name can't be blank or hold a control character, such as a line break or a tab, in either file.
- Records that give a customer or a mark to a lot that isn't a carton are refused.
- Columns may come in any order, but no two may have the same name. Unknown ones are ignored. The first page names them, each with its file, in up to three rows, and counts any that don't fit.
- Cells may be separated by commas, semicolons, tabs or bars, and the first row decides which.
- Between semicolons, a weight with both a point and a comma is refused, and so is a fourth place after a comma, even if it's 0. After a point, zeros past the third place are allowed.
- A line break in a note is kept, and is drawn as `?` in a table.
- A transfer that skips or goes back a stage, or joins two yarn lots or two rolls, is refused. Rework may have any number of steps, and is traced and flagged like any other transfer.
- Loops are looked for once every row has been read, so any other mistake is reported first. One loop is reported, at the last line that joins two of its lots in turn. The message names all of its lots, beginning with that transfer's.

### Weights and gaps
- There's no allowance for gained weight, so a gain of one gram is flagged.
- A roll, batch or carton with no recorded source received nothing, so it's flagged if it weighs anything.
- A lot can be a gap even if it weighs nothing, and one transfer into it, even of 0 kg, closes the gap.
- A lot's list counts the cartons that aren't on it, and that are or were made from a gap at a later stage than that lot. On a batch's or a carton's list, a gap at the same stage counts too, since it may be a rework, unless the list's own lot was made from it.
- The shared sources warn of gaps whether or not any source is listed. The warning names the first such bad carton in the lots, and counts the others.

### Shared sources
- An unmarked carton doesn't count as good.
- A source's two counts are of the cartons on its list, emptied or not.
- Of sources with equally few good cartons, the one that reached the fewest cartons is first, then the one at the latest stage, however many steps of rework follow it, and then the earliest in the records.

### Lists of cartons
- A carton is a source, and has a list, only once it has gone into another. It stays on other lists, since its label may still turn up.
- Cartons are listed by customer, and then in the records' order. Those that haven't been shipped come next, and emptied ones last, in the records' order.
- Only a carton that went into another can be emptied, so one of 0 kg that went nowhere isn't. It counts as neither shipped nor not shipped. Every table shows "(emptied)" for its customer, but the search and its trace page have that name.
- If a printed list's file name is taken, the new one gets a number, as in affected-R-202.2.txt or affected-R-202-by-batch.2.txt.
- The notice that a list was saved goes when the page or a mark changes.

### Lists by dye batch
- The groups are in the order of their batches in the lots, and a batch with no carton to show has none. Cartons with towels from no batch come last, under "No recorded batch". Each group has its own row of column names, and its own column widths.
- Re-dyed towels belong to the batch that they were dyed in last, and repacking doesn't change a towel's batch. An emptied carton keeps its batch.
- A transfer of 0 kg into a carton brings no towels, so it counts for nothing in the groups or the closing lines, though it can put that carton on the list.
- A carton with no suspect batch goes under the first of its other batches in the lots.

### The screen
- A trace shows the lot's customer and note above its rows.
- Going back selects the lot that was selected before. If a new mark has taken it off the shared sources, the first is selected.
- The help leaves out the mark that a carton already has, and the key for the page that's open.
