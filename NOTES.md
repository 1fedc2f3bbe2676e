# Notes

## Open questions
SPEC.md leaves these open. Each says what the program does until the owner decides otherwise.
- **Does buffer bleed?** No. Its water does, but the buffer clings to the square where it fell. A hidden drawing would otherwise be a blur by the time it emerged.
- **Is wax forever?** No. Anyone may scrape it off, or one visitor could seal the whole mural for good.
- **Does the paper age while the server is off?** Yes, at the speed that the server last ran at.
- **Should the paper keep time if the clock is set back while the disk is full?** It doesn't. Nothing can be saved then, so it goes back with the clock, as far as its last save, and waits there. No stroke is lost. Keeping time would take a second, unsaved copy of the sheet in memory.

## Rules that must always hold
1. Acid and alkali cancel one for one, and a unit of buffer absorbs one unit of either until it's used up.
2. Spreading never creates or loses any acid or alkali.
3. Nothing crosses wax.
4. Nothing leaves a dry square.
5. A square's color depends only on what it contains now, and buffer never shows.
6. A stroke that I was told about is on the sheet, whole and once, whoever else paints and even if the server crashes.
7. The paper ages the same whether or not anyone is looking.

## Other rules that a visitor would notice
- A new sheet stays damp until its first stroke, and then dries in an hour where it's left alone.
- The paper changes once a minute. Things bleed between squares that share a side, so a diagonal line of wax is a seal. Nothing runs off the sheet's edge.
- Water wicks into dry paper, but acid and alkali only move between two wet squares.
- Acid and alkali cancel each other before buffer absorbs either. What has canceled or been absorbed stays in its square for good, and has no color.
- Buffer absorbs what's already in a square too, so it erases paint.
- Drying and wetting don't change a square's color, except by moving acid or alkali.
- A square holds up to 600 units of water, and sheds the rest. A drop that would take it past 100,000 units of free acid, alkali or buffer runs off whole, and the visitor is told.
- A waxed square keeps its color and its water, and drops slide off it.
- A stroke puts one drop on each of its squares, even where it crosses itself. If any corner is off the sheet, nothing is painted.
- If the clock is set back, the paper carries on from the new time. It may lose up to two real minutes of the time that the server was running, or gain up to one of its own, and a look can make a difference within that. If the clock is set forward, the paper ages by that much.
- A new `--speed` applies from when the server begins to listen. If it can't be saved, the server exits with 1. A mural that was saved without a speed has speed 1 until then.
- A line that isn't a command gets advice, and the connection stays open, since people type here. One that begins as HTTP is closed. Commands may be in either case, and empty lines are ignored.
- A line may have 1,024 bytes. A visitor who's silent for six hours is disconnected, and so is one whose client takes over five minutes to send a line. An unfinished line is never painted.
- There are no accounts or quotas, so anyone who can connect can paint over anything.
