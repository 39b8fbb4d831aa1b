# Reviews

## 2027-01-09, at b9bbe18

One bug. No saved print was lost or changed, and none of the spec's rules broke. It was all tried on the built site in Chromium, with simulated mouse, keys and touch. Figures such as 0.99 are correlations of heights, which the ticket calls alike over 0.95.

### Bug: a double tap or double click on "Put it back on" also works whatever is behind it

**On a phone, it takes off every peg.**
- Input: at 390 by 800, make a spiral and press a print. Pick Pegs and Small, and tap (66, 80), (126, 80) and (96, 150) to leave three pegs. Open print 1, and tap the right end of "Put it back on" twice, at pixel (320, 615), 120 to 250 ms apart.
- Right answer: the print is back, with three pegs. The ticket says that the Pegs switch stays as it is, and "Pegs that are on stay on". The player aimed at one button only, and the page already ignores the second half of a double tap that opens a close look.
- What it did: the second tap pressed Take pegs off, and all three went, with no notice and no Undo. At pixel (255, 615) it switched Pegs off instead.

**With a mouse, it spoils the pattern that it has just put back.**
- Input: at 1366 by 650, make the ticket's spiral with a Big twist, and press a print. Open it, and double-click the middle of "Put it back on", with 100 ms between the clicks.
- Right answer: two seconds later the skin is like the print, as it is after one click (0.99), and no peg has come or gone.
- What it did: the second click gripped the skin at about (96, 210), which left 0.82. With Pinch picked and Pegs on, it left a new peg there, and 0.56. With a peg already there, it took that peg off.
- "Throw away" does the same. With Pinch picked and Pegs on, a double click left a peg, and changed the pattern on the finger to 0.69. That pattern may never have been printed.

### For the owner to decide

1. **A face doesn't come back as a face.** Make the face from the things to try, print it, reload, and put it back. The dry finger becomes soaked, and in two seconds a maze has all but hidden the face (0.58). A spiral printed on a dry finger gives 0.88. README.md allows this, but it's the pattern that the page tells a child to make. It bears on README.md's open question.
2. **A pattern that's put back drifts while it's only being looked at.** An untouched spiral gave 0.95 after ten seconds, 0.83 after thirty and 0.74 after a minute. README.md says that soaked skin "relaxes a little".
3. **An older print can move Thickness to the wrong stop.** A face and a dry spiral from 5 came back at 4, and a soaked maze printed under a held Squeeze at 7 came back at 6. They lasted as well as new prints of the same things.
4. **Notices can cover a print.** At 1366 by 650 with eight prints, put one back and press another. The two notices lie over print 1, which can't be clicked until one goes.

### Also tried, with no bug

- Prints saved by the build from before the ticket (78d7be8), opened by this one. The spiral gave 0.99.
- Prints of Thickness 2 and 7 put back in turn, which matched in every height. Prints taken under a held grip, which all gave over 0.95.
- A full wall with eight throws and eight put-backs in turn, then every Undo and a reload. A print thrown away and brought back while a second tab had it open. A reload just after a press, which the browser asks about first.
- A close look or the help opened while a finger or the mouse held the skin. The grip was let go.
- 500 random clicks, drags, keys and put-backs. Every print was then as it had been, and with the pegs off, Dry left every height zero.
- Putting back at 320 by 568, 768 by 1024, 1024 by 768 and 800 by 390. At the last, the close look has to be scrolled to reach its buttons.
- Five slips planted in a copy. The claims caught a put-back that removes a print, overwrites it or asks for another. They allow a lookup that finds the wrong print, and a lift that leaves a peg with Pegs off. README.md calls both of those only tested.

## 2027-01-09, second review, at a090cf2

Three more bugs, of which the first loses prints. The code is the same as for the review above, so its bug is still open. This one looked at storage, the network, leaving the page, held keys and scrolling. It was all tried on the built site in Chromium, with simulated input.

### Bug 1: once storage has been full, making room doesn't help, and later prints are lost with no notice

- Input: limit the site to 500,000 bytes, as with DevTools' `Storage.overrideQuotaForOrigin`. Press prints until the page says "Your changes couldn't be saved on this device.", which was at print 7. Dismiss that. Throw away prints 1 to 4 to make room, wait a minute, and press print 8. The wall shows 8, 7, 6 and 5. Reload.
- Right answer: the wall has 8, 7, 6 and 5, since four prints fit where six did. Failing that, each save that fails gets a notice, as README.md says: "Storage that's just full gets a notice when a save fails."
- What it did: the wall had 6, 5, 4, 3, 2 and 1. Prints 7 and 8 were lost, and the four that had been thrown away were back. None of the four throws or the last press had reached storage, and the notice never came again. The only sign was the browser's own question before the reload.
- If the page is reloaded first, or print 7 is thrown away first, the same four throws free the room and the next print is kept.

### Bug 2: if the connection drops after the page has opened, a print is blank and the page panics

- Input: with an empty wall, open the page from `stet run`, or from a host that sends `Cache-Control: no-cache` or no such header. Wait for 100% soaked, and stop the server, as a tablet that loses its Wi-Fi would find it. Click Press a print, and open the print.
- Right answer: the print is inked and can be downloaded, since the toy is all in the browser and the fingertip goes on working. At the least, the page says what's wrong, and inks the print once it can.
- What it did: it panicked with "the worker didn't load", and showed "Something went wrong." The thumbnail and the close look were blank paper, and Download was disabled. The thumbnail stayed blank after the connection came back, until a reload. The print itself was saved, but a child could well throw it away as a failure.
- It didn't happen when a print had been pressed before the connection dropped, or when the host let the browser cache the scripts for a year.

### Bug 3: Back and then Forward leaves a grip on, so a dry, untouched fingertip stays wrinkled

- Input: come to the toy from another page. Pick Twist, and hold the mouse down at (96, 104). Press the mouse's Back button, let go on the other page, and press Forward. Click Dry, and wait twenty seconds.
- Right answer: every height is zero. SPEC.md says that "A dry, untouched fingertip always returns to smooth", and README.md that the page lets go when a touch is interrupted or the player leaves the window.
- What it did: the twist was still on, with no peg. The page read "0% soaked" and "Squeezed 21.6%", and a print had 23,097 heights that weren't zero, up to 845. Take pegs off did nothing. Clicking the skin again freed it.
- A grip by Space sticks too, and D then dries it to the same 21.6%, until the focus moves. A finger's grip sticks until the next tap.

### For the owner to decide

1. **A touch that only stops a scroll presses the button under it.** At 390 by 800 with twelve prints and two pegs, flick from the bottom of the page toward the top, and touch it to stop it. Landing on Take pegs off removed both pegs, which has no Undo, and landing on Press a print made one. The thumbnails ignore such a touch. By README.md's words it's a tap, since it comes down on a button and lifts there.
2. **A slow double tap on a thumbnail can throw that print away.** At 390 by 800, with the thumbnail at pixel (58, 663), two taps 400 or 600 ms apart opened it and pressed "Throw away". At (58, 611) they put it back on. Taps up to 250 ms apart were safe, and Undo was offered.

### Also tried, with no bug

- Enter held down on Press a print, Throw away, Put it back on, Download and Undo, and Delete on a peg. Each acted once. P and D did nothing behind a close look, nor D behind the help.
- Stored prints that were cut short or empty, or had a thickness of 0, 8 or 2.5. All were counted, and only they were forgotten. Prints with every height at 1000, at 0, or at 1000 and -1000 in turn went back on, and dried to zero.
- Site data cleared under an open page. A tab that was frozen, or left by a link, while another pressed and threw away prints. Its wall caught up. Switching tabs let go of a finger's grip.
- Each tool on dry skin at Thickness 1, 4 and 7, judged by eye. A spiral put back after the slider had been moved by hand (0.99). A download whose close look was shut at once.
- Every button and all 24 prints could be reached at nine sizes from 320 by 480 to 2560 by 1080. With the processor slowed four times, a full wall was inked in under three seconds. A hundred put-backs left the heap at 7 MB.
