# Galaxies Bent by Gravity

Pan a telescope across a deep field of some 18,000 galaxies, and find the arcs, rings and twins that give away invisible masses. Nothing in the sky is a stored picture: each pixel is a ray, bent by the masses and followed to whatever it hits.

It's a web page written in Stet. Stet's pages are experimental, and this one has only been tried in Chromium.

    stet run --watch    # serves it at http://127.0.0.1:8080 (needs Node 22.15 or later)
    stet test           # the page's tests need Chromium, and --scripts needs Python too
    stet prove
    stet release        # writes the site to site/dist

## How to use it

1. **Search.** Drag to pan, and scroll or pinch to zoom. A tap on the sky does just what a click does. With the focus on the sky, the arrows pan, + and - zoom, and Enter picks what's in the middle.
2. **Link.** Click two images that you think are one galaxy. If they are, contours of the hidden mass spread around them. A wrong guess costs nothing.
3. **Unbend.** A patch asks for the larger images of the galaxies that were put behind it. Join each galaxy's into one chain, and you can take the patch's mass away and watch the arcs slide together into the galaxy as it really is.
4. **Weigh.** In a solved patch, shape a trial mass until it traces each galaxy's images back to one place, and record what it weighs.

**Hint** leads to the nearest unsolved patch, and after that circles an image. **Hide glare** takes away the golden galaxies that sit on masses, for a clean look behind them. Links and recorded trials are saved in the browser. There are 9,999 fields, and `?field=7` is the same sky for everyone.

If the browser resets its graphics, the sky and the small photos come back by themselves, and nothing that's under way ends. If the browser hasn't given the sky's canvas back within three seconds, the page says to reload.

## One chain

Two images are *joined* if links lead from one to the other, directly or by way of any others, even those too small to be asked for.

- A true link is drawn and saved unless its two images are already joined. Then it's still accepted, and adds nothing.
- A patch is solved when, for each galaxy that it asks for, all the asked images are joined. Only then does it count, show all its contours, or unbend.
- A patch asks only for the galaxies that were put behind it. Other twins can be linked, and bring out contours, but don't count.
- After a link, the image stays held while some asked image of its galaxy isn't joined to it. The notice counts those that have no link, and if they all have one, it says that the groups still have to be joined. The exception is a link in a solved patch, which leaves nothing held and says nothing of groups.
- If every asked image has a link but the patch is unsolved, its entry adds the fewest links that would solve it: "4 of 4 images linked, 1 link to go".
- Hints lead on until the chain is whole, and circle images with no link first. A twin that's circled is never one that's already joined to the held image. If another tab joins the two, the hint ends and the image is let go.
- A click inside a hint's circle picks what's under the pointer, as it does everywhere, so the notice says to click the middle.
- Saved links are all kept. A patch that an earlier version solved by separate groups is unsolved until they're joined.

## The "Behind…" panel

- It closes once its patch is no longer solved, as when the site's storage is cleared.
- From 320 pixels wide, everything stays inside it, with no scrolling. The portraits are left out of a window that's under 480 pixels high, or under 560 if it's upright.
- It doesn't cover the unbent galaxies. The telescope moves them above it as it opens, and frames them again whenever the window changes size.
- In a small window on its side, where the sky is too narrow to hold it, it lies across the logbook too. That's under 560 pixels wide, or under 640 if there are portraits.

These are only tested, in some twenty sizes of window.

## Weighing

All of a galaxy's images come from one place, so the right mass traces them back to one place. Two images leave the weight less certain than four: a mass that's off center, or of the wrong shape, can bring two dots together at the wrong strength, and each further dot rules out more such masses. Lengths are in arcseconds.

**Opening.** A solved patch offers "Weigh" beside "Unbend", in the logbook and the notice. It frames the patch and opens a panel, which fits the same windows as the "Behind…" panel and leaves the images uncovered. Clicks pick nothing meanwhile. Weighing and unbending each end the other. Close, Escape, changing field or the patch becoming unsolved ends it too, and drops an unrecorded trial.

**The trial mass** stands in for the patch's heaviest mass, and the smaller ones are given. It bends rays by the same law, with a core of a fifth of its strength. Drag it or type its settings. A number goes to the nearest allowed value, and anything else is ignored.

| Setting | Allowed | Starts at |
|-|-|-|
| Center, x and y | anywhere in the field, in steps of 0.1 | the mean of the asked images' hearts |
| Strength | 2 to 25, in steps of 0.1 | 4 |
| Flattening | 0 to 0.30, in steps of 0.01 | 0 |
| Direction | 0 to 179 whole degrees, clockwise from rightward | 0 |

**The dots** replace the threads. Each asked image's heart is traced back through those masses to its galaxy's distance. A heart that doesn't show the galaxy's very center is allowed for, so the true mass would put every dot exactly on the center.
- The *miss* is the greatest distance between two dots of one galaxy, and is shown rounded up to a tenth.
- The *weight* is the strength squared, over 4, in trillions of suns, and is shown to the nearest tenth.
- The trial *fits* if the miss is at most 1 and its center is within 2 of the true one. If only the center is wrong, the panel says that the contours put the mass elsewhere.

**Record** works only when the trial fits. It saves the trial in place of the patch's earlier one, and reveals the true weight and outline. Weighing again starts from the saved trial. Saved trials are judged again at each visit: a patch counts as weighed only while it's solved and its saved trial fits, and its true weight is never shown otherwise.

**Hint** works while weighing, even in a finished field. If the trial fits, it says to record. Otherwise it corrects the first of center, flattening and direction that isn't the allowed value nearest the truth. Once those are right, it only says "heavier" or "lighter".

**Smaller rules**
- Dragging the cross or the inside of the outline moves the trial. The outline and its square knobs set the strength, and the round knobs flatten and turn it. Dragging elsewhere pans, and a pinch leaves the trial alone, even if it starts on it.
- "Hide marks" hides the trial and its dots too, and then every drag pans. Weigh and Hint bring them back.
- A typed setting is taken at Enter, or when the focus leaves it. A comma counts as a decimal point. A typed direction stops at 0 and 179, but a dragged or hinted one comes round, so a true direction of 179.7 is hinted as 0.
- Panning away doesn't end the weighing. Choosing "Weigh" again for the same patch frames it again and keeps the trial. The patch is also framed again whenever the window changes size.
- In a window on its side that's under 480 pixels high or 640 wide, the panel goes under the logbook. On an upright phone that's under 560 high, it takes the logbook's place.
- A saved trial that doesn't fit is still where weighing starts. One with a value that isn't allowed is ignored.
- A saved trial outlasts its links, and counts again once its patch is solved again.
- Trials are saved apart from links, so a damaged one costs no links.

## Hiding the glare

The golden galaxies that sit on masses drown out whatever is behind them. **Hide glare**, or G, takes away all their light, across the whole field and in the small photos. They're the ones that fade when a patch is unbent, and other galaxies and stars stay, even golden ones.

- It takes away only light, never mass, so every arc stays exactly where it was. "Show glare" gives exactly the picture that there was before.
- Switching doesn't move the telescope, let go of a held image, or end a hint, an unbending or a trial.
- It's independent of "Hide marks". It lasts until it's switched back, also in another field, but each visit starts with the glare shown.
- A click picks what's seen. So a hidden golden galaxy can't be picked, and an image that it drowned out can. A link to that image is kept like any other, and still counts when the glare is back.
- A golden galaxy that's held stays held as it's hidden, though its photo goes dark.
- Patches ask for the same images either way, since those are always divided and measured with the glare shown. A knot that's uncovered can be linked like any other, but is never asked for.
- "Hide marks" and "Hide glare" shrink to icons where the sky is under 544 pixels wide. Under 352, Hint loses its icon, so that a phone's buttons keep to one row.

## Damaged storage

- A saved link or trial that can't be read costs only itself. The rest still count, and outlast later saves.
- If the text of the links, or of the trials, can't be read at all, none of those count, and new ones are saved as usual.
- Either way, the logbook says "Some saved work couldn't be read" for the rest of that visit. So it does if only the number of the latest field is damaged.
- The next save leaves out what couldn't be read, so later visits aren't warned. The exception is the text that the first versions saved, which is never written again.
- An entry that's readable but is judged false is ignored, with no warning.

## Two limits

- Tabs don't take turns at storage. So if two of them save within a few milliseconds of each other, one's link or trial may be lost, with no warning.
- In a very small window on its side, such as 480 by 320, the notice can lie over the spot that a hint circles. Drag the sky to bring the spot out.

## The rules, and how they're checked

The proofs share three limits:
- They don't rule out a panic.
- They stop at the page. Turning a click into a ray, forgiving a near miss, drawing on the canvas, and acting on the answers below are only tested, in Chromium.
- They take it that whatever is saved is read back. A link or a trial is still lost if storage is full, and the page then says so. One can be lost with no warning if two tabs save at the same instant. Reading around a damaged entry is only tested.

**Every arc and duplicate is made by bending rays through the same masses.** Each galaxy is listed once, at its true place. One function, `Lens.bend`, turns the rays for the picture, for picking and for the contours.
- Proved: each pixel's color comes from the light of every galaxy at the place where its bent ray lands. A click picks the brightest galaxy that its bent ray lands on, and finds nothing only if none gives light enough to see there. The picture and the clicks use the same galaxies and the same masses, except that unbending a patch lightens its own masses in the picture. While the glare is hidden, both leave out the golden galaxies on masses.
- Only tested: the bending itself, against rings, image positions and magnifications worked out by hand; what a galaxy looks like, and that it fits in the square where the proofs take it to end; turning light into color; tracing the contours; that no neighbor bends an unbent patch's galaxies, in any field; and that the sky beyond that patch is painted as it was.

**Linked images are accepted exactly when they come from the same galaxy.**
- Proved: a link is refused as "Two different galaxies" just when different galaxies are seen at its two clicks. Otherwise it's accepted, unless the page counts both clicks as one image.
- Proved: each image has a *heart*, which is the spot that a hint circles and a link saves. A click there picks that very image. Any other click picks the nearest of its galaxy's images, unless the page puts that one in another view. Two clicks on one galaxy are accepted whenever the page puts them in different views of it, whichever way the glare is at each. An image that's set apart is never asked for.
- Only tested: where one image ends and the next begins, so the proofs alone would let two twins be refused as "the same image". The tests compare it with slow sweeps that don't use the search: one for the knots, including those behind the glare, one for the whole width of an arc at each knot, and two for views with dark sky between them, down to the limits in "What counts as one image". With nothing set apart, it's also compared with the same galaxy in an empty sky. A galaxy that's seen once is tried with many shapes of arms and clumps.
- The search takes it that the masses never spread rays more than 7 times. That isn't proved, but a test checks it over the whole sky of all 9,999 fields. The most is 6.4, in field 1059.

**A patch is a challenge only if at least two of its images are large enough to recognize.**
- Proved: a patch is listed, once, just when a galaxy put behind it has two images that can be clicked and that each measure at least 3 square arcseconds, with the glare shown and nothing set apart. It asks for all such images of those galaxies, and for no others. A link between the hearts of two asked twins is always accepted.
- Proved: hints run out just when the field is solved. A click on the very middle of a hint's circle picks the circled image. That image is never joined to the held one, and always has a link left to make: to the held image, or to an asked twin.
- Only tested: measuring the areas, against a finer sweep; that there's room to click around a hint's spot, and that nothing on the page covers it, in four sizes of window (for smaller ones, see "Two limits"); that five fields ask for just what they did before any image was set apart; and that following the hints finishes a field. The gate tries a few fields, and one of them after random links. slow/every_field.stet plays them all, once by the middle pixel of each hint, and once starting from separate pairs.

**No link is false, and none is lost.**
- Proved: the logbook never holds a false link, even one from storage. A true link is added unless its images are joined already, and a refused one changes nothing. Two images count as joined just when links lead from one to the other.
- Proved: saved links are read back as if their places were clicked again, with nothing set apart unless a place is marked so. Two images whose link was accepted stay joined, whatever links are added later. Adding a link keeps every earlier one, and leaves the other fields alone.
- Checked by the compiler: only making a link, opening a field and recording a trial write to storage.
- Only tested: that those three write the right thing, the trip through JSON and storage, reading an earlier version's links, keeping the sound ones among damaged entries, and two tabs linking in turn.
- Links are kept where they outlast a crash of the browser. A test checks the place, but a real crash was only tried by hand.

**The mass is only uncovered, or taken away, as it's earned.**
- Proved: a patch is solved exactly when the asked images of each of its galaxies are joined. Then, and only then, it can be unbent and shows all its contours. Until then, contours show only in a circle around each linked image, and only those of the nearest patch.
- Only tested: that those circles are small; that no patch's contours reach a neighbor's in any field; and the number of links to go, against a slow model.

**A patch counts as weighed only while it's solved and its saved trial fits.**
- Proved: whatever is saved, a patch is weighed just when it's solved and its saved trial fits. Each asked image has a dot, and a trial fits just when no two dots of one galaxy are more than 1 apart and its center is within 2 of the true one. A trial only ever has allowed values. Recording one that fits replaces that patch's saved trial and no other's, and recording one that doesn't fit changes nothing.
- Only tested: where the dots fall, against a slow tracing and the owner's figures; that the true mass is the heaviest, and puts the dots on their centers; the miss and the weights that are shown; which allowed value is nearest; ignoring forged values; the trip through JSON and storage; and that the page shows the truth only for a weighed patch.

**Every solved patch can be weighed by following the hints.**
- Proved: a hint says to record just when the trial fits, and never changes the strength. Until then, each hint leads toward the patch's *best trial*, so long as the trial differs from that. It corrects the first wrong one of center, flattening and direction, or else says which way the strength lies.
- Only tested: that the best trial is the one nearest the truth, and that it fits. The gate tries five fields. slow/every_field.stet tries all 9,999, where its miss is at most 0.23.

**Weighing never changes the sky's picture, the links or what's solved.** That's only tested, as are dragging, the ways that weighing ends, and the panel's fit, in the same windows as the "Behind…" panel. slow/every_field.stet checks that the circle that's framed holds every patch's arcs.

**Hiding the glare takes away only light, and showing it gives back the picture.**
- Proved: without the glare, each pixel is just what the same masses would give if their golden galaxies had never been put there. A click then never picks one of those, and any click that picked something else still picks the same image. What's proved above of judging and keeping links holds whichever way the glare is at each click.
- Only tested: which galaxies sit on masses; that the page shows the right tiles and photos after a switch, and so the same picture as before; that a switch ends nothing and isn't saved; and the button's fit.

**A tap does what a click does, and the picture outlasts a reset of the graphics.** Both are only tested, and on no real device. Taps are tried with emulated touch, under each button that a pick brings up, in four sizes of window. test/graphics_reset.py restarts Chromium's graphics process, with a GPU that's drawn in software, and compares the whole window before and after.

It's also proved that the middle of the view stays inside the field. That each patch has its list of the galaxies put behind it is checked at run time.

## What counts as one image

A knot is a place where a galaxy's center is seen. **Two knots are separate images if the galaxy's own light, along the middle of the arc between them, falls below half of that at its center.** The page draws the line at 55%, so that it never misses such a dip. So an arc with three clear knots is three images, and a perfectly even ring is one. Knots that a bright arc joins by way of other knots are one image.

- The center is the innermost twentieth of the galaxy's radius. Its arms and clumps of young stars never make a knot, however bright they are.
- The masses can also repeat just the outer part of a galaxy. That second view has no knot, and is an image of its own if it stands well apart: the way to any other has to lead 0.3 of a radius farther out on the galaxy.
- **Two views of the same part of a galaxy are separate images if dark sky parts them, however faint either is.** Dark means that this galaxy, taken alone, couldn't be clicked there. A speck of under a quarter of a square arcsecond may go either way, and so may a gap of under half an arcsecond, or a thread of light that's under a fifth of one wide.
- An outlying clump stays with its image, and a galaxy that's seen once is one image. But where a clump is a second view of something that its image shows already, the rule above sets it apart.
- A knot that hiding the glare uncovers follows the same rule, and divides its arc whether the glare is shown or hidden. One that any other galaxy hides doesn't divide its arc, even where a sliver of it shows.
- Where two images run into each other, they meet in a cut across the arc, and a click goes to the knot on its own side.
- An image that a brighter galaxy all but hides is still an image, and can be linked wherever it shines through. One that a golden galaxy on a mass hides altogether can be linked while the glare is hidden.
- An image that only dark sky or an uncovered knot *sets apart* is never asked for, whatever its size. It's marked where it's clicked, and a link to it is kept like any other, and counts with the glare either way. Patches measure their images as if it weren't set apart, and the one that's asked for is the part that has the heart.
- Otherwise, verdicts, hints and what a patch asks for all go by these images, and the size rule applies to each. "Seen 4 times" counts the ones that are large enough.
- A saved link is two places on the sky, and is judged again at each visit. So is whether a patch is solved, whatever it was when the links were saved. A place that's only seen without the glare is saved with a mark, and is always judged without it. A place in an image that's set apart has a mark of its own. One with no such mark is judged as if nothing were set apart, so an older link joins just what it did.

## What the brief left open

- An image's area is that of the galaxy's bright inner part, which fades out from 0.6 to 0.8 of its radius, less whatever another galaxy outshines.
- Most fields have 12 challenges, and 92 have 11. A patch whose images come out too small is still there to see, but is left off the list.
- A galaxy can be clicked anywhere within its radius, and beyond that wherever its light can be seen. The limit is 0.04 in all three colors together, which adds about 17 of 255 to each.
- Where galaxies overlap, a click goes to the brighter one. So if another galaxy is over an image's knot, its heart is the best spot with a quarter of an arcsecond clear on each side.
- The contours are the true mass, uncovered bit by bit. They aren't a model fitted to your links.
- A golden galaxy at the heart of a mass fades with it when the patch is unbent.
- The physics is a thin lens with galaxies on three sheets, and each mass's pull fades to nothing at a distance. The tints and the spectra are made up, and the rings are larger than most real ones.

## The code

| In site/src | |
|-|-|
| sky/ | The masses, the galaxies, and how a field is laid out |
| hunt/ | Images, challenges, the logbook, hints and what's saved |
| weigh/ | The trial mass, its dots and outline, hints for it, and the saved trials |
| optics/ | The telescope's aim, and turning rays into tiles of pixels, which runs as Wasm in workers |
| page/ | The state and the views. Only this folder and app.stet know about the browser |

It uses Stet's look, icons, dialog, shortcuts, extra/gestures and extra/zoomable's buttons. These were left:
- extra/zoomable's frame enlarges a finished picture, but the sky has to be traced again at each zoom.
- Toasts go away, but a verdict has photos to study and says what to do next.
- A dialog would block the sky, which has to be dragged while the weighing panel is open.
- Tooltips aren't needed, since the few buttons have words or familiar icons.
- extra/panes would let the logbook be resized, but nothing in it gains from more width.
