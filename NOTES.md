# Notes

## Rules that must always hold
1. Acid and alkali cancel one for one, and a unit of buffer absorbs one unit of either until it's used up.
2. Spreading never creates or loses any acid or alkali.
3. Nothing crosses wax.
4. Nothing leaves a dry square.
5. A square's color depends only on what it contains now, and buffer never shows.
6. A stroke that I was told about is on the sheet, whole and once, whoever else paints and even if the server crashes.
7. The paper ages the same whether or not anyone is looking.
8. Looking back shows exactly what a visitor would have seen at the end of that minute, whether or not anyone looked or the server was running.
9. The past never changes. Once I've been told the minute, the count never goes lower, and each earlier minute looks the same until it's forgotten, despite later strokes, crashes, disk failures, another speed or a clock set back. The one exception: if the server stops before it has saved a minute that it told, and the clock has been set back, the paper and its minute may go back as far as the last save.
10. Looking back never changes the painting.
11. A smudge adds no paint and loses none: the sheet has as much acid, alkali and buffer as before, counting what has reacted.
12. A smudge changes no square that's off its line.
13. However many strokes one minute has, it costs the past no more than one stroke would.
14. Nobody's replays keep me waiting over a second for a look back.

## Other rules that a user would notice
SPEC.md and README.md give the rest.

### The paper
- The paper changes once a minute. Things bleed between squares that share a side, so a diagonal line of wax is a seal. Nothing runs off the sheet's edge.
- Water wicks into dry paper, but acid and alkali only bleed between two wet squares. Buffer doesn't bleed, though its water does.
- Acid and alkali cancel each other before buffer absorbs either. Buffer absorbs what's already in a square too, so it erases paint. What has reacted stays in its square for good, and has no color.
- A square holds up to 600 units of water, and sheds the rest. A drop that would take it past 100,000 units of free acid, alkali or buffer runs off whole, and the visitor is told.

### Commands
- Commands may be in either case, and empty lines are ignored. `colour` and `look color` stand for `color`, in a look back too, and `replay colour` for `replay color`.
- A line that isn't a command gets advice, and the connection stays open, since people type here. One that begins as HTTP is closed.
- A line may have 1,024 bytes, and an unfinished one is never painted. A visitor whose client takes over five minutes to send a line is disconnected, as is one who's silent for six hours. A client that closes just its sending side still gets its replies.
- If any corner of a stroke is off the sheet, nothing is painted. A stroke that gets advice isn't counted, and every saved one is, even if it changed nothing.
- A smudge takes exactly two squares, which may be the same, and follows the line that a tool would. It can push paint onto a dry square, and diagonally past the corner of one waxed square.

### Looking back
- A number of minutes that's missing or isn't plain digits gets advice, and so does a replay with a STEP of 0, FROM after TO or over 24 pictures. Next, a minute that's out of range is refused with the range, and that goes for TO even if no picture falls on it. A doubt comes last, and only refuses a replay that would show one of its minutes.
- A number of minutes may have as many digits as fit in a line, and means just what it says. So a huge minute is out of range, and a huge STEP gives one picture.
- `history` names no tool or square. A minute's number has no commas, but a count does, as in `Minute 1000: 1,000 strokes.`
- Eight of the slowest replays at once are all answered.

### The clock and the disk
- When the clock is set back, the paper may gain up to one of its own minutes, besides the two real ones that it may lose, and a look can make a difference within that. A minute that was told and couldn't be saved still stands, and is saved by the next change that can be. If the server stops before then, only the clock can bring it back.
- A new `--speed` applies from when the server begins to listen. A mural that was saved without a speed has speed 1 until then.
- A doubt begins with the minute in which its stroke was sent. A stroke that "couldn't be saved" neither begins nor ends one. During one, `history`, `time`, a look back and the server's own look each minute all try a save, so it ends soon after the disk works.
- For a fifth of a second after a save fails, looks, probes and `time` don't try another.
