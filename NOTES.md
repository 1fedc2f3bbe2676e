# Notes

## Open questions
None.

## Rules that must always hold
1. Acid and alkali cancel one for one, and a unit of buffer absorbs one unit of either until it's used up.
2. Spreading never creates or loses any acid or alkali.
3. Nothing crosses wax.
4. Nothing leaves a dry square.
5. A square's color depends only on what it contains now, and buffer never shows.
6. A stroke that I was told about is on the sheet, whole and once, whoever else paints and even if the server crashes.
7. The paper ages the same whether or not anyone is looking.
8. Looking back shows exactly what a visitor would have seen at the end of that minute, whether or not anyone looked or the server was running.
9. The past never changes. Once I've been told the minute, the count never goes lower, and each earlier minute looks the same until it's forgotten, despite later strokes, crashes, disk failures, another speed or a clock set back. The one exception: if the server stops before it has saved a minute that it told, and the clock has been set back, the paper and its minute may go back as far as the last save.
10. Looking back never changes the painting.
11. A smudge adds no paint and loses none: the sheet has as much acid, alkali and buffer as before, counting what has reacted.
12. A smudge changes no square that's off its line.
13. However many strokes one minute has, it costs the past no more than one stroke would.
14. Nobody's replays keep me waiting over a second for a look back.

## Other rules that a visitor would notice
- Buffer doesn't bleed. Its water does, but the buffer clings to the square where it fell.
- Anyone may scrape wax off.
- The paper ages while the server is off, at the speed that the server last ran at.
- A new sheet stays damp until its first stroke, and then dries in an hour where it's left alone.
- The paper changes once a minute. Things bleed between squares that share a side, so a diagonal line of wax is a seal. Nothing runs off the sheet's edge.
- Water wicks into dry paper, but acid and alkali only bleed between two wet squares.
- Acid and alkali cancel each other before buffer absorbs either. What has canceled or been absorbed stays in its square for good, and has no color.
- Buffer absorbs what's already in a square too, so it erases paint.
- Drying and wetting don't change a square's color, except by moving acid or alkali.
- A square holds up to 600 units of water, and sheds the rest. A drop that would take it past 100,000 units of free acid, alkali or buffer runs off whole, and the visitor is told.
- A waxed square keeps its color and its water, and drops slide off it.
- A tool is used once on each of its stroke's squares, even where the stroke crosses itself. If any corner is off the sheet, nothing is painted.
- A smudge takes exactly two squares, which may be the same, and follows the line that a tool would. At each step, half of the free acid or alkali under the finger, rounded down, moves to the next square and reacts as a drop's would. Water, buffer and what has reacted stay put.
- A smudge's step moves nothing if it would take the next square past 100,000 free units, if it starts on a dry square, if either square is waxed, or if it goes diagonally between two waxed squares. The finger goes on to the end anyway, and the reply just counts the steps that moved anything.
- A smudge can push paint onto a dry square, where it stays, and diagonally past the corner of one waxed square.
- A smudge is a stroke, even if it moves nothing. One that gets advice isn't.
- If the clock is set back, the paper carries on from the new time, even on a full disk. It may lose up to two real minutes of the time that the server was running, or gain up to one of its own, and a look can make a difference within that. If the clock is set forward, the paper ages by that much.
- A minute that's told while nothing can be saved is saved by the next change that can be, even if the clock has been set back since. If the server stops before then, only the clock can bring that minute back.
- From a stroke that "may not have been saved" until the server next saves anything or restarts, `history` is refused, and so is a look back or a replay that would show the minute in which it was sent or a later one. Advice and the range come first. A stroke that "couldn't be saved" neither begins nor ends a doubt.
- While a stroke is in doubt, `history`, `time`, a look back and the server's own look each minute all try a save, so the doubt ends soon after the disk works.
- A new `--speed` applies from when the server begins to listen. If it can't be saved, the server exits with 1. A mural that was saved without a speed has speed 1 until then.
- A line that isn't a command gets advice, and the connection stays open, since people type here. One that begins as HTTP is closed. Commands may be in either case, and empty lines are ignored.
- A line may have 1,024 bytes. A visitor who's silent for six hours is disconnected, and so is one whose client takes over five minutes to send a line. An unfinished line is never painted.
- There are no accounts or quotas, so anyone who can connect can paint over anything.
- Minute 0 begins with the first stroke, and the count goes on, wet or dry, as the paper ages. A mural that was saved without a count keeps its sheet, and its last saved minute is minute 0. The first start on such a mural needs room on the disk, or it exits with 1 and changes nothing.
- The past reaches back to minute 0, or, once more than 1,000 minutes have had strokes, to the 1,000th latest of those minutes. Every saved stroke counts, even one that changed nothing. Anything earlier is forgotten.
- `history` lists the latest 20 minutes that had strokes, counts every stroke of each, and names no tool or square. A minute's number has no commas, but a count does, as in `Minute 1000: 1,000 strokes.`
- A mural that was saved with just its latest 1,000 strokes on record keeps that past and those counts. What it had forgotten stays forgotten. The first start on it needs room on the disk, or it exits with 1 and changes nothing.
- A number of minutes that's missing or isn't plain digits gets advice, and so does a replay with a STEP of 0, FROM after TO or over 24 pictures. Only then is a minute that's out of range refused, with the range. That goes for TO even if no picture falls on it.
- A number of minutes may have as many digits as fit in a line, and means just what it says. So a huge minute is out of range, and a huge STEP gives one picture.
- `colour` and `look color` stand for `color` in a look back too, and `replay colour` for `replay color`.
- However old the mural and however many are asking, a look back is answered within a second and a replay within ten, or is refused as too busy in that time. Others can paint meanwhile. Replays alone never get a single look back refused, eight of the slowest at once are all answered, and so is a client that closes just its sending side. A slow disk can get one refused.
- Looking back, `time` and `history` work on a full disk.
- However long the disk has been full, looks, probes and `time` are about as quick as with room. For a fifth of a second after a save fails, they don't try another.
