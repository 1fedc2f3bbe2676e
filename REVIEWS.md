# Reviews

## 2027-01-06, at 8ab47d4
Two bugs: one needs a failing disk, and the other is a figure in README.md. I found none in the chemistry, smudging or commands.

### Bug 1: after a disk failure, a restart changes a minute that was over and had been shown
**Input.** On a new mural at `--speed 60`:
1. In minute 0, paint `wax 2 1 1 2` and `lemon 1 1`.
2. Make the disk fail both syncs and truncations, as one that dies or turns read-only does. I used `strace -f -p PID --inject=fdatasync,fsync,ftruncate:error=EIO` on the built server.
3. Still in minute 0, send `soda 1 1`. It says `Sorry: that may not have been saved. Look before you paint it again.`
4. In minute 2, `time` says `It's minute 2.` `look` shows no soda, `history` says `Minute 0: 2 strokes.`, and `probe 1 1 at 0` is pink with 160 units of water.
5. Stop the server, by SIGTERM or a kill. Start it on a working disk, and ask again.

**Right answer.** The same as in step 4. NOTES.md's rules 8 and 9 say that an earlier minute looks the same despite crashes. Their one exception is a clock set back, and the clock wasn't touched.

**What it did.** `probe 1 1 at 0` is purple with 260 units of water, and `history` says `Minute 0: 3 strokes.` So the advice in step 3 misleads too: a visitor who looks is shown that the soda isn't there, and later it is. It happened in all four runs. With only syncs failing, or with a scene's `set_disk_fault(:error)`, the past stayed the same.

### Bug 2 (small): the mural needs half as much disk again as README.md says
**Input.** At `--speed 3600`, send 5,000 strokes, about one to each of the paper's minutes, such as `lemon fill 1 1 36 20` and `soda fill 1 1 36 20` in turn. Measure the data folder after each.

**Right answer.** README.md says "about 60 MB of memory, and up to about as much disk", and an owner would size a disk by that.

**What it did.** The folder passed 85 MB within 2,000 strokes, and peaked at 94 MB. Random rectangles reached 93 MB. Memory was 57 MB, as promised.

### For the owner to decide
README.md or NOTES.md names each of these gaps. I tried them, and they could hurt a visitor.
- **Anyone can erase the whole past in half a second.** I sent `smudge 1 1 1 1` 1,000 times on one connection. That changed no square, but 2,800 minutes of the past were gone for good. Should strokes that change nothing count, or should there be a quota? Anyone can also scrape or paint over anything.
- **A minute that was told on a full disk can be lost even after there's room.** Fill the disk in minute 0, and be told minute 60. Make room, set the clock back five hours, and restart cleanly before the next save. It's minute 0 again, and a new stroke changes that minute. NOTES.md allows this in its other rules, but rule 9 and README.md's limit only except a clock that's set back while nothing can be saved.
- **With the disk still full, a clock set back also stops the paper.** The count fell from 60 to 0, was still 0 two hours later, and jumped to 60 once there was room.
- **A clock that's briefly far ahead dries the painting for good.** After ten years forward and back again, the wet paint was dry and it was minute 5256000. The past was intact.
- **A smudge doesn't say why it moved nothing.** On dried pink paint, or against wax, it just says `Smudged paint onto 0 squares.` After `water` on the blob alone, the streak is one square long. The ticket's step names neither case (NOTES.md's open question). I agree that the brief should win.
- **A last line without a newline is dropped in silence,** as from `printf 'lemon 1 1'` piped to a client.

### What else I tried, without finding a bug
- 3,600 random strokes and smudges, on the whole sheet and in crowded corners, with kills, stops and changes of speed, against a separate model in Python. Every count, and every picture and probe that I compared over some 3,600 minutes, agreed. README.md's greeting is as shown.
- Odd lines: either case, tabs, CRLF, bytes that aren't text, HTTP, 1,024 and 1,025 bytes, 5 MB, and numbers of 1,000 digits. Also thousands of commands sent at once, by a client that closes its side or reads slowly.
- 60 visitors smudging at once, and then a kill: every stroke and every unit of acid was there.
- 50 of the slowest replays at once, with 1,000 strokes on record: 9 s at worst, while a stroke took 10 ms.
- Each data file removed, cut short or with a bit flipped, the folder removed or replaced while in use or reached through a link, a second server, and writes refused. Damage was harmless or was refused. The exception is a journal that's cut short after a kill, which opens without its last strokes and logs that it was cut.

## 2027-01-06, a second review, at a366a12
I looked where the review above didn't, and found no new bug. The code hasn't changed since, so its two bugs and six gaps are still open.

### For the owner to decide
- **A stranger who has left can hold up everyone's looks back for minutes.** Paint README.md's greeting, and let ten hours pass. Open 1,000 connections, and on each send `replay 577 600 1` and hang up. That took 21 s, and the server was busy for over two minutes more. Another visitor's `look at 420` took 7 s in place of 0.03, and README.md's `replay 0 420 60` took 49 s in place of 0.1. The next replay took 98 s. Nobody was told that the server was busy, though strokes and plain looks stayed instant. NOTES.md promises a second and ten, and doesn't say for how many visitors. With 200 replaying at once, a look back took 1.6 s and a replay 46 s. I haven't called it a bug, since NOTES.md also says that there are no quotas. Should the promise name a crowd, or should the server refuse some replays?
- **One stranger can keep every newcomer out.** With a limit of 1,024 open files, the room holds 448. I opened that many connections and sent `time` on each, and newcomers got `Sorry: the room is full.` NOTES.md lets each stay silent for six hours. This was on loopback, and the server library's docs give an Internet address only half of the room. README.md doesn't mention the limit.
- **On a full disk, looks get up to 1,000 times slower, even once the paper is dry.** Send `water fill 1 1 36 20` twice and `lemon fill 1 4 22 6`, make writes fail with ENOSPC, and let eleven hours pass. Probing all 720 squares, as a hunt for hidden buffer would, took 24 s and logged a line for each. With room, it took 0.02 s. Under a limit on file size in place of ENOSPC, with the probes sent at once, it took 117 s. The answers were right, and no promise covers this. Is that slowness acceptable until there's room?

### What else I tried, without finding a bug
All of it was on the built server, with disk faults from strace or a limit on file size.
- A slow disk: a stroke's sync held for up to 70 s while others looked back, and one that then failed, was followed by a full disk, or met a SIGTERM. Looks back waited or were refused, and no minute that was shown changed.
- Up to 900 painters on one square, with six visitors looking back, on a disk that was sound, slow, filling and emptying, or failing one sync in 60. Some 36,000 looks back were the same afterward and after a kill, no count went lower, and the square held exactly the confirmed drops.
- Murals saved by builds of b7a7d52, 35bdcda and 7b0d36c, after a stop and after a kill. Each kept all 720 squares, and could be smudged. The last kept its past. Going back to the first two builds was refused and harmed nothing, and 7b0d36c opened a smudged mural.
- A restart with 1,000 sheets kept (0.2 s and 56 MB), a start on a full disk, SIGINT, SIGHUP, a pause by SIGSTOP, and a stop during replays.
- An HTTP POST with a stroke in its body and a URL of up to 2 MB, whole or in pieces. None painted.
- Telnet's option bytes, a byte order mark, a backspace, bare carriage returns, wide digits and numbers such as `+5`, `05` and `0x5`. Also bad speeds, and a `--data` that's a file, is missing or holds other files.
