# Reviews

## 2027-01-09, at 875c102

One bug, in the layout of small windows. Nothing was found wrong in the rules, the scores or what's saved.

### Bug: the strain bar vanishes in a narrow window that's wider than it's tall

- **Input.** Open `?rope=7` in a window of 375 by 320, and hold Space.
- **Right answer.** A bar that can be seen to fill. The ticket asks for it as the warning of a kink, the game says "Let go before the strain bar fills", and README.md counts this window among those in which the controls aren't cut off. At 320 by 480, the bar is 60 pixels long.
- **What it did.** It shows "Strain" and "Kink" with nothing between them: the bar is 0 pixels long. At 400 by 320 it's 6 pixels, or none on a touch screen. With a mouse, it's also 3 pixels at 481 by 400 and 14 at 500 by 400 or 500 by 480, and in practice 7 and 18.

### For the owner to decide

- **Should the gauge's words promise only holds that are clean?** At `?rope=7&practice=6` it says "Clean from 4.41 to 4.53 seconds", as the ticket asks, but the band is 4414 to 4530 ms. A hold of 4410 peels three strands. One of 4533 peels two, and its cross is labeled "Held 4.53 seconds: 0.06 seconds late". On ropes 1 to 99, about two needles in three print an end that isn't clean.
- **Should a hold be timed more finely than by frames?** At that needle and 60 frames a second, 271 frames pass twelve strands and 272 pass ten. A hold of 4525 ms can count as either, so two people whose holds are the same by the clock can score differently.
- **Should a thin rope have more time after its sweet spot?** This is README.md's open question, and ordinary play meets it. On rope 34, holds of 3500, 3050, 3650, 3700 and 4000 bring eight strands to the whelk, whose sweet spot is 4569. There 4550 passes all eight, and 4600 kinks and loses the seam, with no near miss between them.

### What was tried

The built page was played in Chromium, from a subfolder of a site. The sweeps of ropes used `stet eval`.

- **The proved rules.** Over 20 sessions of random keys, mouse presses, interruptions and slow frames agreed with a separate model on the kink, the strain bar, the tally, the tries and the score. 7,380 tips got the same verdict by separate geometry. By a real clock, a whole rope kinked at 5.0 seconds.
- **Many ropes.** On 20,000 ropes, whole and thinned, making the needles didn't panic, and every eye took its bundle 30 ms after the sweet spot. On 3,000, no eye was so wide that timing didn't matter.
- **Input.** Mangled links, double clicks into and out of practice, a press as the patch comes up, Space with the focus on each kind of the bench's controls, those controls during a flight, letting go over a button or outside the window, and the instructions left open as the game ends.
- **The best score,** with two tabs, damaged text, and storage that's full or blocked.
- **The strain bar's length,** in about 100 windows from 320 to 960 wide, in a game and in practice.

No other browser was tried, and nobody listened to the sound.

## 2027-01-09, at dcbe250

A second look at the same code, where the first didn't go. Four bugs, in touch, layout and the keyboard. None is in the rules or in what's saved. The bug and the questions above are still open.

### Bug: a phone that's zoomed in at the summary is stuck that way for the next game

- **Input.** On a 390 by 844 touch screen, play `?rope=7` with holds of 400 and 400. Spread two fingers on the summary to read its small print, to about 1.8 times. Tap "Same rope again", "New rope" or a seam's row. Then pinch to zoom out.
- **Right answer.** The whole eye in sight, or a way to get it back. The game can't be aimed without it, and the same pinch does zoom out on the summary.
- **What it did.** It stays zoomed, with the top and right of the eye off the screen, as are the toolbar and half of the button. Pinching at five heights, dragging and a double tap all leave the view as it is. A pinch also counts as a hold, so one of half a second thrust the rope and peeled ten strands. The zoom lasted until the next summary, where a pinch undid it.

### Bug: in a high-contrast theme, the strain bar and the gauge's crosses can't be seen

- **Input.** Turn on forced colors, as Windows' contrast themes do, at 1280 by 800. At `?rope=7&practice=6`, hold for 4450, 4600 and 4300, and then hold for 4500 without letting go.
- **Right answer.** A bar that's 90 percent full, which is the ticket's warning of a kink, and a dot and two crosses on the gauge, as README.md says.
- **What it did.** No fill shows between "Strain" and "Kink", in a dark theme or a light one, and a game is the same. The gauge shows the dot and neither cross, so it seems that every landing was clean. In the light theme, the buttons for sound and instructions are also black on the night sky.

### Bug: with a larger font, the bench covers the verdict and the kink's time is cut off

- **Input.** Set the browser's font size to 24, which is Chromium's "Very large". At 1366 by 650, open `?rope=7&practice=3` and hold for 3400. At 390 by 844, open `?rope=7` and hold for 2950 and 3400.
- **Right answer.** "All 12 strands are through!" in the first, and "9 strands left, kinks at 4.7 seconds" in the second. The ticket says that the tally has to fit in small windows.
- **What it did.** The bench lies over the first 111 pixels of the caption, so the count of strands is hidden. It's 151 pixels at 1280 by 720. On the phone, "kinks at 4.7 seconds" runs 82 pixels off the screen, and the strain bar is 0 pixels long. At size 20 the faults are just beginning: 25 pixels of overlap at 1280 by 650, and 4 off the phone's screen.

### Small bug: an arrow key during a flight makes the next one skip a needle

- **Input.** At `?rope=7&practice=3`, click needle 3 and hold Space for 3300. Press the right arrow during the flight, and again after the landing.
- **Right answer.** Needle 4. README.md says that switching does nothing during a flight, and that the arrows go from needle to needle.
- **What it did.** The first press leaves needle 3 up, but moves the focus to 4. The second opens needle 5.

### For the owner to decide

- **Should a finger's first hold be silent?** On a touch screen there are no creaks until a finger has lifted once, since a browser allows no sound before that. So a player who starts by holding gets no warning by ear at the first needle. With Space, the first hold creaks.
- **Should the message that a dare couldn't be copied outlast the summary?** If the browser refuses the clipboard, it stays up until it's closed, even in practice. At 667 by 300 it then lies over the end of "Hold to twist".

### What was tried

The released page was played in Chromium. Touch, pinching and forced colors were its emulation, and no real phone or other browser was tried.

- **The sound,** measured at Web Audio's output for holds, landings, a kink and "Show me". It peaks at 0.31 of full scale, and is silent when idle or muted. Pressing the sound button 21 times left nothing playing. Nobody listened to it.
- **Touch.** Turning the phone during a hold, a long press on the button, dragging from the caption, and a finger on a seam of the tally as that's sewn.
- **The keyboard.** Closing the instructions by Space and Escape, Tab during a hold of Enter, Enter held through the end of a game and into the next, and the summary's rows and buttons.
- **Going away and back** during a hold, and the text and link of a dare after "New rope".
- **Long play.** Over 240 tries the counts stayed right, the page gained no elements, and its memory stayed near 4 MB. On all 72 needles of ropes 101 to 112, with full chalk, no frame's script took over 48 ms.
- **Pictures** of a game, the summary and the bench in seven windows from 568 by 260 to 820 by 1180. The kink's time also runs off a window 280 wide, which is narrower than README.md promises.
