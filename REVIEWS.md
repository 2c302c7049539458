# Reviews

The bugs in both reviews below have since been fixed, and the owner has answered their questions. README.md says what holds today.

## 2027-01-08, of f177ab1

One small bug was found. It loses no data, and changes no time or record.

### The bug

**A hit changes how a rolled coin's face turns, and how fast its ridges click.**

- **Input,** by a test of `Counter`: roll a Moon at 100% from the middle of the glass, straight toward the front and turning clockwise. After 4.5 s it's settling, and still travels at 63 mm/s. Then let a Minnow go at 100%, touching its left side and heading for its center.
- **Right answer:** a millisecond later, the Moon's face turns 0.84 times a second and its ridges click 424 times a second, as they do if it's missed. README.md says under "Hits" that "the skid doesn't change how its face turns or its ridges click". The ticket says that a hit changes only how fast a coin travels, and which way.
- **What it did:** the face jumped to 1.29 turns a second, and the clicks fell to 383. Half a second later the jump is still from 0.89 to 0.99. A dropped coin keeps both rates.

### For the owner to decide

1. **Is 40 mm/s enough for a spinning coin that's hit?** The ticket gives it half of the roller's speed, and README.md caps that. Hit head on, a spinning Moon sets off at 40 mm/s from a roller at 0% and from one at 100%, where the ticket says 70 and 170. So how hard one rolls at a spinner makes no difference.
2. **May a hit change how a spinning coin's face turns?** README.md lets its rim grip, but the ticket says that only its travel changes. A Minnow spun at 60% and hit 5 s later goes from 2.20 turns a second to 1.67. The close-up shows such a jump too.
3. **Should the close-up turn to a coin that's hit?** The ticket has it show the new speed. It follows the last coin flicked, which in each of cases 1 to 7 is the roller, so that speed isn't seen.
4. **Should a coin on a rail bounce off a roller that's already leaving?** Drop a Moon against the right rail, and roll a Minnow at it at 80%. From 7.0 mm away, the Moon is knocked twice and skids back 37 mm. From 7.2 mm it's knocked four times, and skids back 21 mm.
5. **May names look blank, or alike?** A lone zero-width space is struck as a name. So are "Moon" with one after it, "A B" beside "A  B", and the Turkish "IŞIK" beside "Işık". Each keeps its own row in the ledger.
6. **Is a lost strike acceptable?** Two windows that struck in the same millisecond kept one coin and gave no warning, as README.md says they may. At 5 ms apart and more, both were kept.

### What was tried

- **Hits:** 4,000 random pairs of coins, with 2,776 hits. Each one clear of the rails was compared with README.md's speed and direction, and none was wrong. Rollers were also let go overlapping a coin, and at coins in a corner.
- **Crowds:** 300 games of 20 flicks, some all of 50 mm coins. Every coin stopped, inside the rails and clear of the others.
- **The built page in Chromium:** a hit and its record, two fingers, a release off the counter, a thirteenth flick, slapping twice, and keys in the mint and in the melting dialog.
- **Saving:** odd names, storage that's full or blocked (the page warns and plays on), saved text cut short (it starts empty, and keeps the old text aside), and a coin melted and struck again in another tab while its piece was out.
- **Layout:** 13 windows with 0, 1 and 6 coins of one's own, against the build from before the ticket. The buttons are higher in all of them, and the counter is as wide.
- **The claims:** three slips were planted in a copy, and all 145 claims were still proved. A skidding coin met no drag, a settling coin's wobble hardly rose, and saved coins were dropped as they loaded. The tests catch them, and README.md now says that those parts are only tested.

The sound wasn't listened to or measured, and no other browser was tried.

## 2027-01-08, a second review, of 7b71678

One more small bug was found. It loses no data, and changes no time or record. The code hasn't changed since the review above, so its bug and its questions are still open.

### The bug

**A name in Hebrew or Arabic is struck backward.**

- **Input,** on the built page: open the mint, type `שלום` as the name, and strike it. Or type `دينار`, which is "dinar".
- **Right answer:** heads reads as the name does in its field and in the tray, from right to left, and with the Arabic letters joined. The mint accepts both names. README.md says that heads has the name that was typed, and so did the mint's ticket.
- **What it did:** the first letter is at the left and the last at the right, so the coin spells its name backward, as if "Ducat" were TACUD. The Arabic letters also stand apart. The mint shows both names so. After a reload the Hebrew coin is still backward in the tray, just above its name the right way round.

### For the owner to decide

1. **Should the chosen coin be marked in high contrast?** With forced colors, as in a Windows contrast theme, choose the Tide and press Drop. All six compartments then look alike, so nothing shows which coin is chosen. The close-up's four states look alike too, though its heading names the right one.
2. **Should the keys work on a keyboard that isn't Latin?** In a Russian, Greek or Hebrew layout, the S key spins nothing. The page still lists it.
3. **May a crash lose a coin that was just struck?** When Chromium was made to crash 1 s after a strike, the coin was gone at the next start, with no warning. After 10 s it was kept. README.md doesn't mention this.
4. **May the notice of a full counter cover the buttons on a phone?** At 390 by 720, tap Spin thirteen times. The notice then lies over Spin, Roll and Drop, for about five seconds.
5. **May a name turn the words after it round?** A name that's pasted with a right-to-left override (U+202E) is accepted, and the close-up then says "ssalg no gnilttes" for "settling on glass".

### What was tried

This review looked where the first didn't: at the sound, at what's drawn, and at the browser round the page. All of it was on the built page in Chromium, apart from the timing of taps and the wedged rollers.

- **The sound, on the real audio thread:** one Moon and twelve hard rolls, at five sample rates from 8 to 192 kHz, and six extreme designs at the usual rate. No sample was invalid or reached full scale, though twelve rolls peak at 0.999. Clearing, slapping and coming to rest each ended in exact silence. Twelve rolls took under a fifth of the thread's time at 48 kHz.
- **The sound, by tests of the synthesizer:** a spun Minnow's and Moon's taps were within 3 ms at about 140 and 250 frames a second, at either pace. They were within 8 ms at 15 and 20, and all but one of each coin's were at 10. Rollers wedged between coins and rails made up to 29 knocks in a frame, and didn't clip.
- **Proved rules, on the page:** in 2,842 random keys, gestures and uneven frames, no state went backward and no flat coin changed its face. All 675 endings were tallied once, under the right face. The records of 72 drops, of 24 random designs on each slab, matched a separate calculation to the millisecond.
- **Leaving and returning:** a tab that was hidden and then frozen, Back with and without the browser's cache, and a coin struck in another tab meanwhile. Over plain http the page says that it has no sound, and still strikes and saves. A coin that was struck while storage was full was saved by the next strike once there was room. The tally from that time was lost, as the page had warned.
- **Input:** a pen, two mouse buttons at once, a phone turned during a hold, a double tap on Strike, Enter held on Melt, and keys after the focused button was disabled. Names of markup, emoji and twelve Ws were shown as typed.
- **The open mint in 38 windows,** from 280 by 653 to 2560 by 1300, with and without a refusal. Everything was in sight in 35. Slap all and Clear ran 7 px off the window at 750 by 342, and 18 px at 640 by 280. The refusal ran 8 px off at 568 by 260.

Nobody has listened to the sound, and no other browser or real phone was tried. README.md's proved list wasn't checked again, as the issue asked.
