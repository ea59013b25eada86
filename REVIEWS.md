# Reviews

## 2027-01-09, at 875c102

One bug, in the layout of small windows. Nothing was found wrong in the rules, the scores or what's saved.

### Bug: the strain bar vanishes in a narrow window that's wider than it's tall

- **Input.** Open `?rope=7` in a window of 375 by 320, and hold Space.
- **Right answer.** A bar that can be seen to fill. The ticket asks for it as the warning of a kink, the game says "Let go before the strain bar fills", and README.md counts this window among those in which the controls aren't cut off. At 320 by 480, the bar is 60 pixels long.
- **What it did.** It shows "Strain" and "Kink" with nothing between them: the bar is 0 pixels long. At 400 by 320 it's 6 pixels, or none on a touch screen. With a mouse, it's also 3 pixels at 481 by 400 and 14 at 500 by 400 or 500 by 480, and in practice 7 and 18.

### For the owner to decide

- **Should the gauge's words promise only holds that are clean?** At `?rope=7&practice=6` it says "Clean from 4.41 to 4.53 seconds", as the ticket asks, but the band is 4414 to 4530 ms. A hold of 4410 peels three strands. One of 4533 peels two, and its cross is labeled "Held 4.53 seconds: 0.06 seconds late". On ropes 1 to 99, about two needles in three print an end that isn't clean.
- **Should a hold be timed more finely than by frames?** At that needle and 60 frames a second, 271 frames pass twelve strands and 272 pass ten. A hold of 4525 ms can count as either, so two people whose holds are the same by the clock can score differently.
- **Should a thin rope have more time after its sweet spot?** This is README.md's open question, and ordinary play meets it. On rope 34, holds of 3500, 3050, 3650, 3700 and 4000 bring eight strands to the whelk, whose sweet spot is 4569. There 4550 passes all eight, and 4600 kinks and loses the seam, with no near miss between them.

### What was tried

The built page was played in Chromium, from a subfolder of a site. The sweeps of ropes used `stet eval`.

- **The proved rules.** Over 20 sessions of random keys, mouse presses, interruptions and slow frames agreed with a separate model on the kink, the strain bar, the tally, the tries and the score. 7,380 tips got the same verdict by separate geometry. By a real clock, a whole rope kinked at 5.0 seconds.
- **Many ropes.** On 20,000 ropes, whole and thinned, making the needles didn't panic, and every eye took its bundle 30 ms after the sweet spot. On 3,000, no eye was so wide that timing didn't matter.
- **Input.** Mangled links, double clicks into and out of practice, a press as the patch comes up, Space with the focus on each kind of the bench's controls, those controls during a flight, letting go over a button or outside the window, and the instructions left open as the game ends.
- **The best score,** with two tabs, damaged text, and storage that's full or blocked.
- **The strain bar's length,** in about 100 windows from 320 to 960 wide, in a game and in practice.

No other browser was tried, and nobody listened to the sound.
