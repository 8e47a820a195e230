# Notes

## Open questions
- **Can material repeat or skip a stage,** as when a batch is dyed again or a carton is repacked? SPEC.md names only yarn to roll, roll to dye batch and dye batch to carton, so records with any other transfer are refused.
- **Is some gain in weight normal,** from dye or moisture? SPEC.md gives no allowance, so a gain of one gram is flagged.
- **Should marks be kept between runs?** SPEC.md doesn't ask for it, so they last until the program ends. The records can give the marks to start with.

## Rules that must always hold
1. A shared source is listed only if it leads to every carton that I marked bad, and no source that does is left out.
2. Shared sources are ranked by how few good cartons came from each, and a good carton counts once.
3. The printed list names each affected carton exactly once, however many routes reach it, and names no other carton.
4. A step that yields more weight than it received is flagged, and no other step is.
5. A record that can't be understood is never skipped, since that could hide a carton from me.
6. My records and the lists that I've already printed are never changed.
