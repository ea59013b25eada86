# The Giant's Needle

A one-button game on a 2D canvas. A giant has a patch to sew, six oddly shaped needles, and only a frayed ship's rope of twelve strands for thread.

**Hold** Space, the button or anywhere on the picture to twist the rope, and **let go** to thrust it at the eye. Spots on the needle show where the strands point. The rope unwinds as it flies, so let go about a third of a second after they line up. At first, chalk rings show where the strands would land, with a green tick for each that would pass, but the chalk runs out. Strands that miss peel off for good, and the patch at the end shows how thick each seam was. You score a point for each strand in each seam, out of 72.

It's written in Stet, whose pages are experimental. It has been tried only in Chromium.

    stet run --watch    # serves it at http://127.0.0.1:8080, and needs Node 22.15 or later
    stet prove          # proves the claims
    stet test           # runs the tests, of which the page's need Chromium
    stet test --scripts # also plays the built page in Chromium, by the scripts in test/
    stet release        # writes the site to site/dist

## The kink

A rope of twelve strands kinks after five seconds of twisting, and a tenth of a second sooner for each strand that has peeled off. So nine strands kink at 4.7 seconds, and a lone one at 3.9. A kink costs the seam and no strands, so it doesn't bring the next one any sooner.

- **The tally** gives the time once a strand is lost, as in "9 strands left, kinks at 4.7 seconds". With no strand left, it gives none.
- **The strain bar** is full at the rope's own kink. The creaks, the giant's face and the rope's shiver keep pace with it. During a flight and its verdict, it still measures the rope that set out.
- **Every eye can still be threaded.** If a thin rope would kink before a needle's sweet spot, or within 30 ms after it, that sweet spot comes a tenth of a second sooner for each lost strand too. The motif stays the same, and no other needle changes.

## Practice

Each row of the summary says how its release went, and opens practice of that needle. So does a link such as `?rope=7&practice=6`, which deals a rope if it names no valid one. A `practice` other than 1 to 6 is ignored, and a game under way offers none.

- **A try** sets out with twelve strands, at the needle that a whole rope meets in the game, and that needle then comes back. It plays as the game does, except that a fresh press ends a verdict at once and starts the next hold.
- **The counts** are of tries, clean tries and the current run of clean ones. A landing or a kink is a try, and a kink or a peeled strand ends the run. Taps and broken holds count for nothing.
- **The gauge** runs from half a second early to half a second late. Its band is the unbroken run of releases round the sweet spot that lose no strand. It marks the last five landings, with a dot for a clean one and a cross for any other, and one that's beyond the gauge sits at its end.
- **Full chalk** rings all twelve strands, and changes no verdict.
- **Show me** has the giant twist to the sweet spot, hold still for a second and thrust, which isn't a try. Until he lets go, a press takes over from no twist, and an interruption ends it.
- **Each needle keeps its counts and marks** until you leave practice. Switching needles, leaving or "Show me" breaks a hold, and does nothing during a flight.
- **Leaving** goes back to your finished patch, or starts a game on the rope if you came by a link. Nothing done in practice changes a patch, its score or the best score.

## Seeing it

- **Zooming.** The summary and the instructions can be zoomed by a pinch, and the zoom lasts into a game or practice. The caption then says so, and fingers only move and zoom the page until it's back at normal size, so getting there costs nothing. Keys and the mouse still twist the rope while the whole strain bar is in sight, and a zoom that hides any of it breaks their hold. A deep zoom can take more than one pinch. At normal size, a pinch on the picture is a hold.
- **A high-contrast theme** gives its colors to the strain bar, the gauge, the tally and the buttons. The picture keeps its own.
- **The strain bar** is at least 50 pixels long in any window from 320 by 320 up. Where there's no room, its labels go, and then the button's words take two lines.
- **The browser's font size** can be from 16 to 24. Words grow with it where there's room. Where there isn't, they stop growing, but are never smaller than at 16. At 24, a game on a 390 by 844 phone looks as it would at 18, and practice at 1366 by 650 as at 19. The instructions always follow the font, and scroll.

## What the owner has settled

- **A shared rope has to keep three things:** its motifs in their order, the needles that a whole rope meets, and the same score for the same holds.
- **A needle may be impossible to miss.** A strand that's near the rope's axis hardly moves, so about one eye in forty takes a lone strand at every twist.
- **A slow device plays in slow motion.** At 10 frames a second a whole rope takes ten seconds to kink, and the score counts as any other does.
- **A reload keeps no game, and no practice counts.**
- **A thin rope's needle that just fits stays as it is,** even with 31 ms to spare after its sweet spot, where a whole rope has at least 0.3 seconds. The kink is meant to be a threat.
- **The gauge's times are rounded to the nearest hundredth, and holds are timed by frames.**
- **A finger's first hold may be silent,** since a browser allows no sound until a finger has lifted.
- **The message that a dare couldn't be copied stays until it's closed,** since it holds the link.

## The rules that it keeps

### Proved

These hold for every rope, and for any order of presses, releases, interruptions and frames.

- **A strand passes if its whole tip lies inside the eye on arrival, and otherwise peels off.** Tips and holes are discs on a grid whose step is about a pixel. Every point of the tip has to be in the open, measured to a 1024th of a step.
- **Passed and peeled strands add up to the number that set out,** at each needle. Over a whole patch, those left and those peeled make twelve.
- **Each eye admits the whole remaining bundle at a reachable twist.** Each eye is shaped for one length of hold, its sweet spot, and letting go within 30 ms of that loses no strand. However thin the rope, it doesn't kink until that span is over, and no slow frame skips the span.
- **The survivors, and no others, sew the seam and meet the next needle.** A strand that has peeled off never comes back. The work ends after six needles, or when no strand is left.
- **A thrust is judged exactly once, at the twist where it was let go,** against the needle that it was aimed at. Nothing that's done to the button in flight changes, hurries or cancels it.
- **The verdict on show is the one that went into the patch.** The patch gains one seam as a landing or a kink comes up, and doesn't change at any other time. Earlier seams stay as they were.
- **A hold kinks at five seconds less a tenth for each strand that has peeled off,** neither sooner nor later, which costs the seam and no strands. Letting go in under 0.3 seconds thrusts nothing, and nor does an interrupted hold. Letting go at any other time before the kink thrusts the rope.
- **The strain bar's value is the twist as a share of the rope's own kink,** and is 100 percent at a kink and at no other time. Through a flight and its verdict, it measures the rope that set out. How far it falls once you let go is only tested.
- **The score is a point for each strand that passed each needle.** It runs from 0 to 72, and 72 takes six seams of twelve strands.

These hold at the practice bench, for any order of switches, "Show me" and changes of chalk as well.

- **A try gets exactly the verdict that a whole rope would get in the game,** at that needle and release, whatever the chalk. Holds, taps, interruptions, flights and kinks are the game's own, except that a press ends a verdict and the same needle comes back.
- **Every release inside the band passes all twelve strands.** The band takes in the sweet spot, and a release one millisecond outside it loses a strand. The times under the gauge are rounded, so a hold of just the time that's printed can be up to 5 ms outside the band.
- **Nothing done in practice changes the game's patch or its score,** and a frame of practice gives no score to record. Practice opens only over a finished game, or one that hasn't begun.
- **A needle's counts and marks change once for each of your landings or kinks there,** as "Practice" says, and at no other time while the bench is open.
- **The giant stops at exactly the sweet spot, lets go a second later and passes all twelve,** and that's never counted.
- **Switching, leaving and "Show me" do nothing to a rope in flight.**

### Where the proofs stop

- **They take two formulas as given:** where a tip is at each twist, and how far the rope unwinds.
- **Their times are the game's own.** Its clock moves only as a frame is drawn, and by 50 ms at most. So a hold may be out by a frame, and two holds of the same real length can get different verdicts. Below 20 frames a second the whole game slows down. In a game, a hold that's begun during a flight or a verdict counts from when the next needle comes up.
- **They cover the rules, and not the page around them.** It's only tested that your keys, fingers and clicks reach the game or the bench as they should, and that the page shows what the rules decided. The proofs say nothing of a call that panics.
- **The best score is only tested,** beyond the rule above that practice gives no score to record. The compiler checks that scores are recorded from one place, but not what's saved.
- **A few go on into the drawing,** and rely on Stet's experimental model of a page. Only strands that passed are drawn through the eye, and only peeled ones fall away. The patch is given the real score, and each side its own seam's count and stitches. That's what the drawing code is told to draw, and what then shows on the canvas is only tested.

### Only tested

- Those two formulas, and that making a rope's needles doesn't panic.
- That a whole rope meets the needles that it always did, which is checked for a few ropes, and that a thinned one meets the same motifs. That a sweet spot moves only when it has to, and how far.
- That the creaks, the giant's face and the rope's shiver keep pace with the strain bar, and that the page shows the bar's value.
- That no eye for a whole rope is so wide that timing doesn't matter. One for a thinned rope can be.
- That a passing tip is clear of the steel when it's measured another way, in floating point, to within a quarter of a step.
- That keys, mice and fingers work the button, that a second finger doesn't, that a mouse can let go while its other button is down, and that leaving the window, hiding the tab, a canceled touch or the instructions break a hold.
- That a pinch undoes a zoom at no cost, in a game and in practice, and that you can't twist the rope while a zoom hides the strain bar. The pinches are Chromium's emulation, and no real phone was tried.
- That with forced colors, dark or light, the screen's pixels show how full the strain bar is, the gauge's band and marks, the current seam and needle, and every icon in a game, the summary and practice.
- That a link opens the right needle and the address follows practice, that the summary's rows open it by pointer and keyboard, that the bench's buttons work and don't twist the rope, that an arrow goes from the needle that's up, and that a key's repeats don't end a verdict.
- That a whole rope's band fits on the gauge, and where the band and the marks are drawn.
- That a whole rope kinks at five seconds on the page's clock, at 20, 60 and 144 frames a second, and a thin one at its own time, at 20.
- What's on the canvas, which is read back from its pixels for a few ropes:
  - the eye of a whole rope on a desktop, and those of a thinned rope on a desktop, a laptop and a phone held either way, at pixel densities from 1 to 3;
  - the rings, the crosses, the patch's score and the count beside each seam, on a desktop and an upright phone;
  - the rings' ticks, the chalk in practice, the spots in "Show me" and the moon's dark side, on a desktop;
  - that the strands join above the bench, on a 390 by 844 phone;
  - the stitches, which strands run through the eye and which fall away, and a sample of the spots and tips, on a desktop.
- That no words or buttons lie over the eye or the patch, and that the controls, the bench, the summary and the instructions aren't cut off at the top or the sides, in 80 windows from 320 by 320 to 1600 by 970. No two parts of the bench overlap in those, and the longest tally fits.
- That 50 pixels of the strain bar are in sight, in a game and in practice, with a mouse and a touch screen, in 96 windows at font sizes of 16, 20 and 24, and that a message covers none of it.
- That in those 96 windows and at those sizes, nothing is cut off or lies over the eye or the patch, that the bench never covers the caption, and that no words are smaller than at 16.
- That on a few phones the tally is clear of the giant's hat, and the "Copied" message of the summary, at font sizes of 16 and 24.
- That muting, in this tab or another, tells the speaker to stop, and that it's sent no more notes.
- The captions, the tally, the counts, the summary and the best score, which are read back from the page.

The tests read the patch's numbers by the shapes of Liberation Serif's digits, and may misread another font's.

### Neither

The rest of the rope, the giant and the harbor were only looked at, as were the strain bar's fill in the page's own colors and the shapes of the gauge's marks. The notes of the sounds are tested, but nobody has listened to them, and no test hears what web_audio makes of them. The tests' browser takes the focus from a tab as it hides it, so no test hides a tab that keeps the focus.

## Where the brief was silent

- A hold of under 0.3 seconds is a tap, and thrusts nothing. Nor does a hold that's broken by leaving the window, a canceled touch or opening the instructions.
- Each hold starts from no twist, even if the rope is still unwinding from the last one.
- The rope frays afresh for each needle. An eye is one of twelve motifs, with a seat drilled for each strand that's left.
- In a window so small that the words would hide some of the eye or the patch, the picture rises and shrinks to clear them.
- In an upright window, practice also raises the picture to show the rope as far as the giant's fist, unless that would shrink the eye by over a fifth. So on a short phone the bench still hides most of the rope.
- In practice, Space twists the rope wherever the focus is, as it does in a game. Enter works the bench's buttons and its switch, and the arrow keys go from needle to needle, always from the one that's up.
- The choice of chalk holds for all six needles, until you leave practice. A click on the needle that's already up does nothing, but Home at the first needle or End at the last counts as a switch.
- In "Show me", the spots are drawn at full strength and over any chalk. A press once the giant has let go is treated as in any flight or verdict.
- Practice takes the place of the game's address in the browser's history, so Back doesn't close it. The patch plays its tune again when you return to it.
- A rope's number decides its needles, so `?rope=7` is the same for everyone whose holds are the same. The browser keeps your best score and whether the sound is off.

## The code

It's all in site/src.

- **The rules** have no vars or views: disc, eye, rope, needle, motif, smithy, mending, play, gauge, tries, bench and visit, each building on those before it. words and cues turn a game into text and notes.
- **The state** is in session, records, sound and zoom. web_audio is the speaker, which the tests of sound replace.
- **The views** are app, controls, practice, summary and toolbar, and paint/ draws the canvas.

The page uses Stet's look, icons, dialog, tabs, list_keys, toasts and tooltips. It leaves out widgets/shortcuts, which runs a command when a key goes down, because the game's one key is held and let go. It leaves out extra/zoomable, since the zoom that has to be undone is the browser's own. It leaves out extra/data_table because the six seams are a short list in a fixed order, with nothing to sort or filter.
