# Reviews

## 2027-01-09, at b9bbe18

One bug. No saved print was lost or changed, and none of the spec's rules broke. It was all tried on the built site in Chromium, with simulated mouse, keys and touch. Figures such as 0.99 are correlations of heights, which the ticket calls alike over 0.95.

### Bug: a double tap or double click on "Put it back on" also works whatever is behind it

**On a phone, it takes off every peg.**
- Input: at 390 by 800, make a spiral and press a print. Pick Pegs and Small, and tap (66, 80), (126, 80) and (96, 150) to leave three pegs. Open print 1, and tap the right end of "Put it back on" twice, at pixel (320, 615), 120 to 250 ms apart.
- Right answer: the print is back, with three pegs. The ticket says that the Pegs switch stays as it is, and "Pegs that are on stay on". The player aimed at one button only, and the page already ignores the second half of a double tap that opens a close look.
- What it did: the second tap pressed Take pegs off, and all three went, with no notice and no Undo. At pixel (255, 615) it switched Pegs off instead.

**With a mouse, it spoils the pattern that it has just put back.**
- Input: at 1366 by 650, make the ticket's spiral with a Big twist, and press a print. Open it, and double-click the middle of "Put it back on", with 100 ms between the clicks.
- Right answer: two seconds later the skin is like the print, as it is after one click (0.99), and no peg has come or gone.
- What it did: the second click gripped the skin at about (96, 210), which left 0.82. With Pinch picked and Pegs on, it left a new peg there, and 0.56. With a peg already there, it took that peg off.
- "Throw away" does the same. With Pinch picked and Pegs on, a double click left a peg, and changed the pattern on the finger to 0.69. That pattern may never have been printed.

### For the owner to decide

1. **A face doesn't come back as a face.** Make the face from the things to try, print it, reload, and put it back. The dry finger becomes soaked, and in two seconds a maze has all but hidden the face (0.58). A spiral printed on a dry finger gives 0.88. README.md allows this, but it's the pattern that the page tells a child to make. It bears on README.md's open question.
2. **A pattern that's put back drifts while it's only being looked at.** An untouched spiral gave 0.95 after ten seconds, 0.83 after thirty and 0.74 after a minute. README.md says that soaked skin "relaxes a little".
3. **An older print can move Thickness to the wrong stop.** A face and a dry spiral from 5 came back at 4, and a soaked maze printed under a held Squeeze at 7 came back at 6. They lasted as well as new prints of the same things.
4. **Notices can cover a print.** At 1366 by 650 with eight prints, put one back and press another. The two notices lie over print 1, which can't be clicked until one goes.

### Also tried, with no bug

- Prints saved by the build from before the ticket (78d7be8), opened by this one. The spiral gave 0.99.
- Prints of Thickness 2 and 7 put back in turn, which matched in every height. Prints taken under a held grip, which all gave over 0.95.
- A full wall with eight throws and eight put-backs in turn, then every Undo and a reload. A print thrown away and brought back while a second tab had it open. A reload just after a press, which the browser asks about first.
- A close look or the help opened while a finger or the mouse held the skin. The grip was let go.
- 500 random clicks, drags, keys and put-backs. Every print was then as it had been, and with the pegs off, Dry left every height zero.
- Putting back at 320 by 568, 768 by 1024, 1024 by 768 and 800 by 390. At the last, the close look has to be scrolled to reach its buttons.
- Five slips planted in a copy. The claims caught a put-back that removes a print, overwrites it or asks for another. They allow a lookup that finds the wrong print, and a lift that leaves a peg with Pegs off. README.md calls both of those only tested.
