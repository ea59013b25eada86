# The Giant's Needle

This is a one-button game of timing, played in a browser. A giant has a patch to sew, six oddly shaped needles, and only a frayed ship's rope of twelve strands for thread. You twist the rope until its strands line up with a needle's eye, and let go before it kinks.

## Thread your first needle

The game is written in Stet, whose pages are experimental, and it has been tried only in Chromium. With Node 22.15 or later, run this in the project's folder:

    stet run --watch

1. Open http://127.0.0.1:8080/?rope=7. The caption says "Needle 1 of 6: the toadstool".
2. Hold Space for three seconds. The rope twists, and chalk rings show where its strands would land.
3. Let go while every ring has a green tick. The caption says "All 12 strands are through!"

The chalk runs out on later needles, and you then go by the spots, which show where the strands point. The rope unwinds as it flies, so let go about a third of a second after they line up with the eye.

## The rules

A rule that ends in "(proved)" holds for every rope, and for any order of presses, releases, interruptions, frames and choices at the practice bench. The others are [only tested, or only looked at](#what-is-proved-and-what-is-only-tested).

### Holding and letting go

- You hold with Space, the button or anywhere on the picture. Only the key or the finger that took hold can let go, and a mouse can while its other button is down.
- A hold is broken if you leave the window, hide the tab or open the instructions, or if a touch is canceled.
- Each hold starts from no twist, even if the rope is still unwinding. In a game, one that's begun during a flight or a verdict counts from when the next needle comes up. (proved)
- A broken hold thrusts nothing, and nor does a tap, which is a hold of under 0.3 seconds. Letting go at any other time before the kink thrusts the rope. (proved)
- A thrust is judged exactly once, at the twist where it was let go, against the needle that it was aimed at. Nothing that's done to the button in flight changes, hurries or cancels it. (proved)
- Holds are timed by frames, and a frame counts as 50 ms at most. So two holds of the same real length can get different verdicts, and below 20 frames a second the game plays in slow motion. The score then counts as any other does.

### Strands and needles

- A strand passes if its whole tip lies inside the eye on arrival, and otherwise peels off. Tips and holes are discs on a grid whose step is about a pixel, and are measured to a 1024th of a step. (proved)
- Passed and peeled strands add up to the number that set out. Over a whole patch, those left and those peeled make twelve. (proved)
- The survivors, and no others, sew the seam and meet the next needle. A strand that has peeled off never comes back. (proved)
- Each eye is shaped for one length of hold, its sweet spot, and letting go within 30 ms of that loses no strand. However thin the rope, it doesn't kink until that span is over, and no slow frame skips the span. (proved)
- The rope frays afresh for each needle. An eye is one of twelve motifs, with a seat drilled for each strand that's left.
- A chalk ring has a green tick if its strand would pass.
- No eye for a whole rope is so wide that timing doesn't matter. One for a thin rope can be, and about one in forty takes a lone strand at every twist.
- A rope's number decides its needles. Everyone who plays it meets the same motifs in the same order, and the same needles while the rope is whole, and gets the same score for the same holds. No change to the game may alter those three things.

### The kink

- A hold kinks at five seconds, less a tenth for each strand that has peeled off. That costs the seam and no strands, so it doesn't bring the next kink any sooner. (proved)
- The strain bar's value is the twist as a share of the rope's own kink, and is 100 percent at a kink and at no other time. Through a flight and its verdict, it measures the rope that set out. (proved)
- The bar falls as the rope unwinds. The creaks, the giant's face and the rope's shiver keep pace with it.
- Once a strand is lost, the tally gives the time, as in "9 strands left, kinks at 4.7 seconds". With no strand left, it gives none.
- If a thin rope would kink before a sweet spot, or within 30 ms after it, that sweet spot comes a tenth of a second sooner for each lost strand too, and no other needle changes. One that just fits stays as it is, even with 31 ms to spare where a whole rope has at least 0.3 seconds, since the kink is meant to be a threat.

### The patch and the score

- The patch gains one seam as a landing or a kink comes up, and that's the verdict on show. It doesn't change at any other time, and earlier seams stay as they were. (proved)
- The work ends after six needles, or when no strand is left. (proved)
- You score a point for each strand in each seam, from 0 to 72. Only six seams of twelve strands score 72. (proved)
- The finished patch shows how thick each seam was, and each row of the summary says how its release went.
- If the browser won't copy a dare to a friend, the message that says so stays until it's closed, since it holds the link.
- The browser keeps your best score and whether the sound is off. A reload keeps no game and no practice counts.

### Practice

- A row of the summary opens practice of its needle. So does a link such as `?rope=7&practice=6`, which deals a rope if it names no valid one. A `practice` other than 1 to 6 is ignored.
- Practice opens only over a finished game, or one that hasn't begun. Nothing done in it changes that game's patch or score, or gives a score to record as your best. (proved)
- A try sets out with twelve strands, and gets exactly the verdict that a whole rope would get at that needle in the game, whatever the chalk. It plays as the game does, except that the same needle comes back, and that a fresh press ends a verdict at once and starts the next hold. (proved)
- Each needle counts its tries, its clean tries and its current run of clean ones, and remembers its last five landings. A landing or a kink is a try, and a kink or a peeled strand ends the run. Nothing else changes these while the bench is open. (proved)
- The gauge's band is the unbroken run of releases round the sweet spot that pass all twelve strands. A release one millisecond outside it loses a strand. (proved)
- The gauge runs from half a second early to half a second late, which takes in the whole band. It marks those five landings, with a dot for a clean one and a cross for any other, and one that's beyond it sits at its end. Its times are rounded to the nearest hundredth, so a hold of just the time that's printed can be up to 5 ms outside the band.
- "Full chalk" rings all twelve strands, at all six needles.
- "Show me" has the giant twist to exactly the sweet spot, hold still for a second and pass all twelve, which isn't a try. Until he lets go, a press takes over from no twist, and an interruption ends his turn. After that, a press is treated as in any flight or verdict. (proved)
- During his turn, the spots are drawn at full strength and over any chalk.
- Switching needles, leaving and "Show me" do nothing to a rope in flight. (proved)
- At any other time they break a hold. A click on the needle that's already up does nothing, but Home at the first needle or End at the last counts as a switch.
- Space twists the rope wherever the focus is, as it does in a game. Enter works the bench's buttons and its switch, and the arrow keys go on from the needle that's up. A press on the bench doesn't twist the rope, and a key's repeats don't end a verdict.
- Leaving forgets the counts, the marks and the choice of chalk. It goes back to your patch, which plays its tune again, or starts a game on the rope if you came by a link. Practice takes the place of the game's address in the browser's history, so Back doesn't close it.

### Seeing and hearing it

- In any window from 320 by 320 up, nothing is cut off at the top or the sides, and no two parts of the controls, the tally or the bench overlap. Where words or buttons would hide some of the eye or the patch, the picture rises and shrinks to clear them.
- In an upright window, practice also raises the picture to show the rope as far as the giant's fist, unless that would shrink the eye by over a fifth. So on a short phone the bench still hides most of the rope.
- At least 50 pixels of the strain bar are in sight, and no message covers it. Where there's no room, its labels go, and then the button's words take two lines.
- The browser's font size can be from 16 to 24. Words grow with it as far as the window has room, and are never smaller than at 16. At 24, a game on a 390 by 844 phone looks as it would at 18, and practice at 1366 by 650 as at 19. The instructions always follow the font, and scroll.
- A pinch zooms the summary or the instructions, and the zoom lasts into a game or practice, where the caption says so. Fingers then only move and zoom the page until it's back at normal size, which costs nothing but can take more than one pinch. At normal size, a pinch on the picture is a hold.
- On a zoomed page, keys and the mouse twist the rope only while the whole strain bar is in sight. A zoom that hides any of it breaks their hold.
- A high-contrast theme gives its colors to the strain bar, the gauge, the tally and the buttons. The picture keeps its own.
- Turning the sound off, in this tab or another, stops it at once. A finger's first hold may be silent, since a browser allows no sound until a finger has lifted.

## What is proved, and what is only tested

**The proofs** cover the rules that are marked above, which say how a hold is judged, scored and counted. Their times are the game's own clock, and they say nothing of a call that panics. They take two formulas as given: where a tip is at each twist, and how far the rope unwinds.

A few more go on into the drawing, and rely on Stet's experimental model of a page. The drawing code is told to run only passed strands through the eye, and to drop only peeled ones. It's given the real score, and each side of the patch is given its own seam's count and stitches. The compiler also checks that scores are recorded from one place, but not what's saved.

**These are only tested:**

- The two formulas and the making of needles are tried on many ropes. That a whole rope meets the needles that it always did is checked for a few. A passing tip is also measured another way, in floating point, to within a quarter of a step.
- Tests in Chromium check that keys, mice, fingers and links reach the game or the bench as they should, and that the page shows what the rules decided. They read back the captions, the tally, the strain bar, the gauge, the counts, the summary and the best score. They time a whole rope's kink at 20, 60 and 144 frames a second, and a thin one's at 20.
- The canvas is read back from its pixels for a few ropes. The eye is read on a desktop, a laptop and a phone held either way. The rings, the crosses and the patch's numbers are read on a desktop and an upright phone, and the spots, ticks, threads and stitches on a desktop. The numbers are read by the shapes of Liberation Serif's digits, so another font's may be misread.
- The layout and the strain bar's length are checked in 187 windows from 320 by 320 to 1600 by 970, with a mouse and a touch screen, at font sizes of 16, 20 and 24. On a few phones, the tally is clear of the giant's hat, the "Copied" message is clear of the summary, and the strands join above the bench.
- Pinches, high-contrast themes and reduced motion are tested in Chromium's emulation, and no real phone was tried.
- The sounds' notes are tested, and so is what the speaker is told.

**The rest is neither.** Most of the rope, the giant and the harbor were only looked at, as were the shapes of the gauge's marks. Nobody has listened to the sounds, and no test hears what web_audio makes of the notes. No test hides a tab that keeps the focus, since the tests' browser can't.

## The code

    stet prove          # proves the claims
    stet test           # runs the tests, of which the page's need Chromium
    stet test --scripts # also plays the built page in Chromium, by the scripts in test/
    stet release        # writes the site to site/dist

The program is in site/src.

- **The rules** have no vars or views. They are vector, disc, eye, rope, needle, motif, smithy, mending, play, gauge, tries, bench and visit, each building on those before it. words and cues turn them into text and notes. A `Play` is either the scored game or one try in practice, and a `Visit` holds the game and any bench.
- **The state** is in session, which has the visit, and in holder, address, records, sound and zoom. web_audio is the speaker, which the tests of sound replace.
- **The views** are app, controls, strain_bar, tally, practice, summary and toolbar. input turns keys and pointers into presses, and paint/ draws the canvas.
- **The styles** of a view are in the .css file beside it. site/style.css has what they share, and practice.css has all that the bench changes.
- **The tests** of a file are in the .tests file beside it, and testing/ has the helpers and the named holds that they share.

The scripts in test/ do what Stet's page tests can't, such as keeping a zoom, forcing colors and setting the font size. They are layout, font_size, strain_bar, contrast and zoom, and test/support has their helpers. A new promise about the layout goes in test/support/promises.mjs, and a new window in windows.json beside it.

proofs/ and saved/ are written by Stet. They hold a proof that's slow to find, and the layout of what the browser keeps.

The page uses Stet's look, icons, dialog, tabs, list_keys, toasts and tooltips. It leaves out widgets/shortcuts, which runs a command when a key goes down, because the game's one key is held and let go. It leaves out extra/zoomable, since the zoom that has to be undone is the browser's own. It leaves out extra/data_table because the six seams are a short list in a fixed order, with nothing to sort or filter.
