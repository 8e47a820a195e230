# Notes

## Open questions
There are none.

## Rules that must always hold
1. A shared source is listed only if every carton that I marked bad was made from it, and no such source is left out, however long the rework and in whatever order it's recorded. No carton was made from itself.
2. Shared sources are ranked by how few good cartons came from each, and a good carton counts once.
3. A printed list, plain or by dye batch, names each affected carton exactly once, however many routes reach it, and names no other carton. A carton is never shown under a batch that none of its towels came from. One of several batches is shown with its whole weight under the first of its suspect batches in the lots, and the closing lines name its other suspect batches.
4. A step that yields more weight than it received is flagged, and no other step is.
5. Each row of the records becomes its own lot or transfer. One that can't be understood is refused and never skipped, since that could hide a carton from me. The refusal gives the line on which the faulty row or cell begins, except that a file that isn't UTF-8 is refused with no line.
6. My records and the lists that I've already printed are never changed.
7. Each page is for my marks as they are now, and marking one carton leaves the others alone.
8. A list warns exactly when a gap could hide a carton from it, and the shared sources warn exactly when a bad carton is a gap or was made from one. Both counts are exact.
9. A list never weighs repacked towels twice: each carton counts only for what's left in it. The list's totals, and each group's, are the number and the weight of the rows under them.
10. Records with a loop never load, and no others are refused as one.
11. A list names the customer of every shipped carton on it, unless exactly that carton's weight was repacked.

## Other rules

### Loading
- Names are compared without regard to case, or to spaces at either end. A name with only white space and zero-width characters is blank.
- Two lots can't have the same name, and a lot's name can't be blank or hold a control character, in either file.
- Records that give a customer or a mark to a lot that isn't a carton are refused.
- Columns may come in any order, but no two may have the same name. The first page names the ignored ones, each with its file, in up to three rows.
- Cells may be separated by commas, semicolons, tabs or bars, and the first row decides which.
- Between semicolons, a fourth place after a decimal comma is refused even if it's 0. After a point, zeros past the third place are allowed.
- A line break in a note is kept, and is drawn as `?` in a table.
- A transfer that skips or goes back a stage, or joins two yarn lots or two rolls, is refused.
- Loops are looked for once every row has been read, so any other mistake is reported first. One loop is reported, at the last line that joins two of its lots in turn. The message names all of its lots, beginning with that transfer's.

### Weights and gaps
- There's no allowance for gained weight, so a gain of one gram is flagged.
- A roll, batch or carton with no recorded source received nothing, so it's flagged if it weighs anything.
- A lot can be a gap even if it weighs nothing, and one transfer into it, even of 0 kg, closes the gap.

### Shared sources
- An unmarked carton doesn't count as good.
- A source's two counts are of the cartons on its list, emptied or not.
- Of sources with equally few good cartons, the one that reached the fewest cartons is first, then the one at the latest stage, however many steps of rework follow it, and then the earliest in the records.

### Lists of cartons
- Cartons are listed by customer, and then in the records' order. Those that haven't been shipped come next, and emptied ones last, in the records' order.
- Only a carton that went into another can be emptied, so one of 0 kg that went nowhere isn't. Every table shows "(emptied)" for its customer, but the search and its trace page have that name.
- A carton with no suspect batch goes under the first of its other batches in the lots. An emptied carton keeps its batch.
- In the list by dye batch, each group has its own row of column names, and its own column widths.
- If a printed list's file name is taken, the new one gets a number, as in affected-R-202.2.txt or affected-R-202-by-batch.2.txt.

### The screen
- Going back selects the lot that was selected before. If a new mark has taken it off the shared sources, the first is selected.
- The help leaves out the mark that a carton already has, and the key for the page that's open.
