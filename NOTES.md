# Notes

## Open questions
There are none.

## Rules that must always hold
1. A shared source is listed only if every carton that I marked bad was made from it, and no such source is left out, however long the rework and in whatever order it's recorded. No carton was made from itself.
2. Shared sources are ranked by how few good cartons came from each, and a good carton counts once.
3. A printed list, plain or by dye batch, names each affected carton exactly once, however many routes reach it, and names no other carton.
4. A step that yields more weight than it received is flagged, and no other step is.
5. A record that can't be understood is refused with its line, and never skipped, since that could hide a carton from me. Each row becomes its own lot or transfer.
6. My records and the lists that I've already printed are never changed.
7. Each page is for my marks as they are now, and marking one carton leaves the others alone.
8. A list warns exactly when a gap could hide a carton from it, and its count is exact.
9. A list never weighs repacked towels twice: each carton counts only for what's left in it, and the total is the sum of the rows.
10. Records with a loop never load, and no others are refused as one.
11. A carton is never shown under a batch that none of its towels came from. Re-dyed towels belong to the batch that they were dyed in last, and repacking doesn't change a towel's batch. A transfer of 0 kg into a carton brings no towels.
12. Each group's line gives the number and the total weight of the rows under it.
13. A carton of several batches is shown once, with its whole weight, under the first of its suspect batches in the lots, and the closing lines name its other suspect batches. It gets no group of its own.
14. A list names the customer of every shipped carton on it, unless exactly that carton's weight was repacked.
15. The shared sources warn exactly when a bad carton is a gap or was made from one, and the count is exact.
16. When a refusal gives a line, it's the line on which the faulty row or cell begins.

## Other rules
- Lots' and customers' names are compared without regard to case, or to spaces at either end. A name with only white space and zero-width characters is blank.
- A note isn't tidied as a name is, so it's shown and searched as it was written.
- Two lots can't have the same name, and a name can't be blank or hold a control character. Nor can a name in a transfer.
- Only a carton can have a customer or a mark. Records that give one to another lot are refused.
- Columns may come in any order, and unknown ones are ignored, but no two may have the same name. Cells may be separated by commas, semicolons, tabs or bars, and the first row decides which.
- Between semicolons, a fourth place after a decimal comma is refused even if it's 0. After a point, zeros past the third place are allowed.
- The list of lots names the ignored columns, each with its file, in up to three rows. Zero-width characters aren't dropped when a heading is matched, so `mark` with one is ignored, and named as `mark`.
- A cell that has both a line break and the file's separator is refused, even if it was meant, since two stray quotes would turn the rows between them into such a cell. Any other line break in a note is kept, and is drawn as `?` in a table.
- Material goes from yarn to roll, to dye batch and to carton. A batch may also go into another batch, and a carton into another carton. Any other transfer that repeats, skips or goes back a stage is refused for that, even if it's on a loop.
- Loops are looked for once every row has been read, so any other mistake is reported first. One loop is reported, at the last line that joins two of its lots in turn. The message names all of its lots, beginning with that transfer's.
- There's no allowance for gained weight, so a gain of one gram is flagged.
- Two transfers between the same lots are two separate draws, and both count toward the weights. A transfer of 0 kg still joins its lots, except in deciding which batches a carton has towels from.
- A roll, batch or carton with no recorded source received nothing, so it's flagged if it weighs anything.
- Marks last until I quit. The records can give the marks to start with.
- An unmarked carton doesn't count as good.
- A carton that went into another is a source, and is on its own list. A source's two counts are of the cartons on its list, emptied or not.
- Of shared sources with equally few good cartons, the one that reached the fewest cartons is first, then the one at the latest stage, however many steps of rework follow it, and then the earliest in the records.
- Going back selects the lot that was selected before. If a new mark has taken it off the shared sources, the first is selected.
- A gap is a lot with no transfer into it, even if it weighs nothing. One transfer, even of 0 kg, closes it, so a lot with only some of its transfers is no gap.
- On a batch's or a carton's list, a gap at the same stage counts too, unless the list's own lot was made from it.
- Affected cartons are listed by customer, and then in the records' order. Those that haven't been shipped come next, and emptied ones last, in the records' order.
- On a list, a carton weighs what's left in it, and never less than zero. Other pages give its recorded weight.
- A carton is emptied if it went into another and exactly its weight was taken from it, so one of 0 kg that went nowhere isn't. Tables show "(emptied)" for its customer, but the search and its trace page still have that name.
- The help offers a key only where it does something. So it leaves out the mark that a carton already has, and a key for the page that's open.
- A list's suspect batches are those that were made from its lot, or are that lot. On a carton's list, they're the batches of that carton's own towels. A carton with no suspect batch goes under the first of its other batches in the lots.
- A carton counts as having towels from every batch of a carton that gave it more than 0 kg, since the records don't say which towels were moved. An emptied carton keeps its batch.
- In the list by dye batch, each group has its own row of column names, and its own column widths.
- If a printed list's file name is taken, the new one gets a number, as in affected-R-202.2.txt or affected-R-202-by-batch.2.txt.
- Marking a carton clears the notice that its list was saved, since the file has the earlier marks.
