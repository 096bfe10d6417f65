# Galaxies Bent by Gravity

Pan a telescope across a deep field of some 18,000 galaxies, and find the arcs, rings and twins that give away invisible masses. Nothing in the sky is a stored picture: each pixel is a ray, bent by the masses and followed to whatever it hits.

It's a web page written in Stet. Stet's pages are experimental, and this one has only been tried in Chromium.

    stet run --watch    # serves it at http://127.0.0.1:8080 (needs Node 22.15 or later)
    stet test           # the page's tests need Chromium
    stet prove
    stet release        # writes the site to site/dist

## Questions for the owner

- **Should a patch's images have to be joined up?** A patch is solved once each image has some link. So a cross can be solved as two separate pairs, and a later link between the pairs is accepted, but isn't drawn or saved. The alternative is to ask for one chain, which would unsolve some saved patches.
- **Should a patch ask for every galaxy that it shows clearly twice?** It asks only for those that were put behind it. A field has one or two others, on average, with two images over the size limit, such as the pair at (869, 70) and (875, 82) in field 1. They can be linked, and bring out contours, but don't count toward the patch.
- **Should a knot that another galaxy hides still divide its arc?** It doesn't, so that stretch is one image with its neighbor, even where a sliver of the knot shows, as at (414.1, 571.9) in field 78. The alternative would ask for images that have no knot to be seen.
- **Should any click inside a hint's circle pick the hinted image?** It picks what's under the pointer, as it does everywhere, so the notice says to click the middle. The alternative is easier on a phone, but would accept a click on a different galaxy.

## How to use it

1. **Search.** Drag to pan, and scroll or pinch to zoom. With the focus on the sky, the arrows pan, + and - zoom, and Enter picks what's in the middle.
2. **Link.** Click two images that you think are one galaxy. If they are, contours of the hidden mass spread around them. A wrong guess costs nothing.
3. **Unbend.** A patch asks for the larger images of the galaxies that were put behind it. Join each galaxy's into one chain, and you can take the patch's mass away and watch the arcs slide together into the galaxy as it really is.

**Hint** leads to the nearest unsolved patch, and after that circles an image. Links are saved in the browser. There are 9,999 fields, and `?field=7` is the same sky for everyone.

## The rules, and how they're checked

A proof here covers the calls that return, so it doesn't rule out a panic. The proofs stop at the page: turning a click into a ray, putting pictures and contours on the canvas, and obeying the answers below are only tested, in Chromium.

**Every arc and duplicate is made by bending rays through the same masses.** Each galaxy is listed once, at its true place. One function, `Lens.bend`, turns the rays for the picture, for picking and for the contours.
- Proved: each pixel's color comes from the light of every galaxy at the place where its bent ray lands. A click picks the brightest galaxy that its bent ray lands on, and finds nothing only if none gives light enough to see there. The picture and the picking have the same sky and the same landings, unless a patch is being unbent, which changes the weight of that one clump alone.
- Only tested: the bending itself, against rings, image positions and magnifications worked out by hand; what a galaxy looks like, and that it fits in the square where the proofs take it to end; turning light into color; tracing the contours; that no neighbor bends an unbent patch's galaxies, in any field; and that the sky beyond that patch is painted as it was.

**Linked images are accepted exactly when they come from the same galaxy.**
- Proved: a click on a galaxy always picks an image of that galaxy. A link is accepted if and only if it joins two different images of one galaxy, and it's refused as a mismatch just when different galaxies are seen along its two rays. Each image that's found has a *heart*, which is the spot that a hint circles and a link saves. A click there picks that very image, so the hearts of two images of one galaxy are always accepted. Any other click goes to the image whose rays come nearest.
- Only tested: finding a galaxy's rays and dividing them into images, so the proofs alone would let two twins be taken for one image. That's compared with slow sweeps that don't use the search: one for the rule below, one for the whole width of an arc at each knot, and one for views with dark sky between them. It's also compared with the same galaxy in an empty sky. A galaxy that's seen once is tried with many shapes of arms and clumps. Forgiving a near miss is only tested too.
- The search takes it that the masses never spread rays more than 7 times. That isn't proved, but a test checks it over the whole sky of all 9,999 fields. The most is 6.4, in field 1059.

**A patch is a challenge only if at least two of its images are large enough to recognize.**
- Proved: a field lists a patch, once, just when two clicks can pick different images of a galaxy put behind it, each with a measured area of at least 3 square arcseconds. It asks for all such images of those galaxies, and for no others. A link between the hearts of any two that show one galaxy is accepted. Hints run out just when the field is solved. They only circle a spot that picks its image, and that image is unlinked, or is the twin of a held one that is.
- Only tested: measuring the areas, against a finer sweep; that there's room to click around a hint's spot, and that nothing on the page covers it; and that following the hints finishes a field. The gate tries a few fields, and slow/every_field.stet plays them all, by the middle pixel of each hint.

**No link is false, and none is lost.**
- Proved: the logbook never holds a false link, even one from storage. A true link is added at the end, unless both of its images are linked already, and a refused one changes nothing. The logbook that's read from the records is what clicking on the saved places again would give. Saving a link does to it just what entering the link would, keeps every earlier link, and leaves the other fields alone.
- Checked by the compiler: only making a link and opening a field write to storage.
- Only tested: that those two write the right thing, the trip through JSON and storage, reading an earlier version's links, and two tabs linking in turn. Two saves within a few milliseconds could lose one.
- Links are kept where they outlast a crash of the browser. A test checks the place, but a real crash was only tried by hand.

**The mass is only uncovered, or taken away, as it's earned.**
- Proved: contours are earned over a whole patch just when it's solved. Otherwise they're earned only in a circle around each linked image, and only for the clump that's nearest to it. The logbook allows a patch to be unbent just when every image that it asks for is linked.
- Only tested: that those circles are small, and that no patch's contours reach a neighbor's in any field.

It's also proved that the telescope's aim stays inside the field. That a layout has a list of galaxies for each clump is checked at run time.

## What counts as one image

A knot is a place where a galaxy's center is seen. **Two knots are separate images if the galaxy's own light, along the middle of the arc between them, falls below half of that at its center.** The page draws the line at 55%, so that it never misses such a dip. So an arc with three clear knots is three images, and a perfectly even ring is one.

- The center is the innermost twentieth of the galaxy's radius. Its arms and clumps of young stars never make a knot, however bright they are.
- The masses can also repeat just the outer part of a galaxy. That second view has no knot, and is an image only if it stands well apart: the way to any other has to lead 0.3 of a radius farther out on the galaxy.
- Where two images run into each other, they meet in a cut across the arc, and a click goes to the knot on its own side.
- An image that a brighter galaxy all but hides is still an image, and can be linked wherever it shines through.
- Verdicts, hints and what a patch asks for all go by these images, and the size rule applies to each. "Seen 4 times" counts the ones that are large enough.
- A saved link is two places on the sky, and is judged again at each visit. A patch is unsolved while any image that it asks for is unlinked, whatever it was when the links were saved.

## What the brief left open

- An image's area is that of the galaxy's bright inner part, which fades out from 0.6 to 0.8 of its radius, less whatever another galaxy outshines.
- Most fields have 12 challenges, and 92 have 11. A patch whose images come out too small is still there to see, but is left off the list.
- A galaxy can be clicked anywhere within its radius, and beyond that wherever its light can be seen. The limit is 0.04 in all three colors together, which adds about 17 of 255 to each.
- Where galaxies overlap, a click goes to the brighter one. So if another galaxy is over an image's knot, its heart is the best spot with a quarter of an arcsecond clear on each side.
- The contours are the true mass, uncovered bit by bit. They aren't a model fitted to your links.
- A golden galaxy at the heart of a mass fades with it when the patch is unbent.
- The physics is a thin lens with galaxies on three sheets, and each mass's pull fades to nothing at a distance. The tints and the spectra are made up, and the rings are larger than most real ones.

## The code

| In site/src | |
|-|-|
| sky/ | The masses, the galaxies, and how a field is laid out |
| hunt/ | Images, challenges, the logbook, hints and what's saved |
| optics/ | The telescope's aim, and turning rays into tiles of pixels, which runs as Wasm in workers |
| page/ | The state and the views. Only this folder and app.stet know about the browser |

It uses Stet's look, icons, dialog, shortcuts, extra/gestures and extra/zoomable's buttons. These were left:
- extra/zoomable's frame enlarges a finished picture, but the sky has to be traced again at each zoom.
- Toasts go away, but a verdict has photos to study and says what to do next.
- Tooltips aren't needed, since the few buttons have words or familiar icons.
- extra/panes would let the logbook be resized, but nothing in it gains from more width.
