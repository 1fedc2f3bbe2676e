# Notes

## Open questions
SPEC.md leaves these open. Each says what the program does until the owner decides otherwise.
- **Does buffer bleed?** No. Its water does, but the buffer clings to the square where it fell. A hidden drawing would otherwise be a blur by the time it emerged.
- **Is wax forever?** No. Anyone may scrape it off, or one visitor could seal the whole mural for good.
- **Does the paper age while the server is off?** Yes. It catches up when the next visitor comes.

## Rules that must always hold
1. Acid and alkali cancel one for one, and a unit of buffer absorbs one unit of either until it's used up.
2. Spreading never creates or loses any acid or alkali.
3. Nothing crosses wax.
4. Nothing leaves a dry square.
5. A square's color depends only on what it contains now, and buffer never shows.
6. A stroke that I was told about is on the sheet, whole and once, whoever else paints and even if the server crashes.
7. The paper ages the same whether or not anyone is looking.
