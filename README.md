# The Giant's Needle

A one-button game on a 2D canvas. A giant has a patch to sew, six oddly shaped needles, and only a frayed ship's rope of twelve strands for thread.

**Hold** Space, the button or anywhere on the picture to twist the rope, and **let go** to thrust it at the eye. Spots on the needle show where the strands point. The rope unwinds as it flies, so let go just after they line up. At first, chalk rings show where the strands would land, but the chalk runs out. Strands that miss peel off for good, and the patch at the end shows how thick each seam was. You score a point for each strand in each seam, out of 72.

It's written in Stet, whose pages are experimental. It has been tried only in Chromium.

    stet run --watch    # serves it at http://127.0.0.1:8080, and needs Node 22.15 or later
    stet prove          # proves the claims
    stet test           # runs the tests, of which the page's need Chromium
    stet release        # writes the site to site/dist

## The rules that it keeps

These are proved, for every input.

- **A strand passes if its whole tip lies inside the eye on arrival, and otherwise peels off.** Tips and eyes are measured on a grid whose step is about a pixel, and every point of the tip has to be in the open.
- **Passed and peeled strands add up to the number that set out,** at each needle. Over a whole patch, those left and those peeled make twelve.
- **Each eye admits the whole remaining bundle at a reachable twist.** A release within 30 ms of the eye's sweet spot loses no strand, and all of that span comes before the kink. No frame, however slow, carries the twist over it.
- **The survivors, and no others, sew the seam and meet the next needle.** The work ends after six needles, or when no strand is left.
- **A press, a release or an interruption never changes the patch by itself.** Only a landing or a kink does.

These are only tested.

- Where a tip is at each twist, and how far the rope unwinds. The proofs above take those two formulas as given.
- That a landing is judged at the twist where you let go, and that keys, mice and fingers work the button as they should.
- That no eye is so wide that timing doesn't matter, and that a passing tip is within a step of being inside between the grid's points too.
- What's shown: the eye, the rings, the crosses, the stitches and a sample of the spots and tips are read back from the canvas's pixels, and the captions, scores and lists from the page.

The rest of the rope, the giant and the numbers on the canvas were only looked at. The notes of the sounds are tested, but nobody has listened to them.

## Where the brief was silent

- Five seconds of twisting throws a kink. That costs the seam but no strands, since the rope never sets out.
- A hold of under 0.3 seconds is a tap, and thrusts nothing. Nor does a hold that's broken by leaving the window, a canceled touch or opening the instructions.
- Each hold starts from no twist, even if the rope is still unwinding from the last one.
- The rope frays afresh for each needle. An eye is one of twelve motifs, with a seat drilled for each strand that's left.
- A rope's number decides its needles, so `?rope=7` is the same for everyone. The browser keeps your best score and whether the sound is off.

## The code

It's all in site/src.

- **The rules** have no vars or views: disc, eye, rope, needle, motif, smithy, mending and play, each building on those before it. words and cues turn a game into text and notes.
- **The state** is in session, records and sound.
- **The views** are app, controls, summary and toolbar, and paint/ draws the canvas.

The page uses Stet's look, icons, dialog, toasts and tooltips. It leaves out widgets/shortcuts, which runs a command when a key goes down, because the game's one key is held and let go. It leaves out extra/data_table because the six seams are a short list in a fixed order, with nothing to sort or filter.
