# Reviews

## 2027-01-08, of f177ab1

One small bug was found. It loses no data, and changes no time or record.

### The bug

**A hit changes how a rolled coin's face turns, and how fast its ridges click.**

- **Input,** by a test of `Counter`: roll a Moon at 100% from the middle of the glass, straight toward the front and turning clockwise. After 4.5 s it's settling, and still travels at 63 mm/s. Then let a Minnow go at 100%, touching its left side and heading for its center.
- **Right answer:** a millisecond later, the Moon's face turns 0.84 times a second and its ridges click 424 times a second, as they do if it's missed. README.md says under "Hits" that "the skid doesn't change how its face turns or its ridges click". The ticket says that a hit changes only how fast a coin travels, and which way.
- **What it did:** the face jumped to 1.29 turns a second, and the clicks fell to 383. Half a second later the jump is still from 0.89 to 0.99. A dropped coin keeps both rates.

### For the owner to decide

1. **Is 40 mm/s enough for a spinning coin that's hit?** The ticket gives it half of the roller's speed, and README.md caps that. Hit head on, a spinning Moon sets off at 40 mm/s from a roller at 0% and from one at 100%, where the ticket says 70 and 170. So how hard one rolls at a spinner makes no difference.
2. **May a hit change how a spinning coin's face turns?** README.md lets its rim grip, but the ticket says that only its travel changes. A Minnow spun at 60% and hit 5 s later goes from 2.20 turns a second to 1.67. The close-up shows such a jump too.
3. **Should the close-up turn to a coin that's hit?** The ticket has it show the new speed. It follows the last coin flicked, which in each of cases 1 to 7 is the roller, so that speed isn't seen.
4. **Should a coin on a rail bounce off a roller that's already leaving?** Drop a Moon against the right rail, and roll a Minnow at it at 80%. From 7.0 mm away, the Moon is knocked twice and skids back 37 mm. From 7.2 mm it's knocked four times, and skids back 21 mm.
5. **May names look blank, or alike?** A lone zero-width space is struck as a name. So are "Moon" with one after it, "A B" beside "A  B", and the Turkish "IŞIK" beside "Işık". Each keeps its own row in the ledger.
6. **Is a lost strike acceptable?** Two windows that struck in the same millisecond kept one coin and gave no warning, as README.md says they may. At 5 ms apart and more, both were kept.

### What was tried

- **Hits:** 4,000 random pairs of coins, with 2,776 hits. Each one clear of the rails was compared with README.md's speed and direction, and none was wrong. Rollers were also let go overlapping a coin, and at coins in a corner.
- **Crowds:** 300 games of 20 flicks, some all of 50 mm coins. Every coin stopped, inside the rails and clear of the others.
- **The built page in Chromium:** a hit and its record, two fingers, a release off the counter, a thirteenth flick, slapping twice, and keys in the mint and in the melting dialog.
- **Saving:** odd names, storage that's full or blocked (the page warns and plays on), saved text cut short (it starts empty, and keeps the old text aside), and a coin melted and struck again in another tab while its piece was out.
- **Layout:** 13 windows with 0, 1 and 6 coins of one's own, against the build from before the ticket. The buttons are higher in all of them, and the counter is as wide.
- **The claims:** three slips were planted in a copy, and all 145 claims were still proved. A skidding coin met no drag, a settling coin's wobble hardly rose, and saved coins were dropped as they loaded. The tests catch them, and README.md now says that those parts are only tested.

The sound wasn't listened to or measured, and no other browser was tried.
