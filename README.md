# Galaxies Bent by Gravity

Pan a telescope across a deep field of some 18,000 galaxies, and find the arcs, rings and twins that give away invisible masses. Nothing in the sky is a stored picture: each pixel is a ray, bent by the masses and followed to whatever it hits.

It's a web page written in Stet. Stet's pages are experimental, and this one has only been tried in Chromium.

    stet run --watch    # serves it at http://127.0.0.1:8080 (needs Node 22.15 or later)
    stet test           # the page's tests need Chromium
    stet prove
    stet release        # writes the site to site/dist

## How to use it

1. **Search.** Drag to pan, and scroll or pinch to zoom. With the focus on the sky, the arrows pan, + and - zoom, and Enter picks what's in the middle.
2. **Link.** Click two images that you think are one galaxy. If they are, contours of the hidden mass spread around them. A wrong guess costs nothing.
3. **Unbend.** Once all the clear images in a patch are linked, take its mass away and watch the arcs slide together into the galaxy as it really is.

**Hint** leads to the nearest unsolved patch, and after that circles an image. Links are saved in the browser. There are 9,999 fields, and `?field=7` is the same sky for everyone.

## The rules, and how they're checked

A proof here covers the calls that return. No claim covers what the page draws.

**Every arc and duplicate is made by bending rays through the same masses.** Each galaxy is listed once, at its true place. One function, `Lens.bend`, turns the rays for the picture, for picking and for the contours.
- Proved: if a galaxy is picked along a ray, the bent ray lands on it. Each image that a challenge asks for is on such a ray too.
- Only tested: the bending itself, against rings, image positions and magnifications worked out by hand; the picture and the contours; and that the fast searches miss nothing that a slow sweep finds.

**Linked images are accepted exactly when they come from the same galaxy.**
- Proved: a link is accepted if and only if it joins two different images of one galaxy, and it's refused as a mismatch just when different galaxies are seen along its two rays. The logbook never holds a false link, even one from storage. A new link loses no earlier one, and a refused one changes nothing.
- Only tested: turning a click into a ray, picking the brightest of overlapping galaxies, and telling where one image ends and the next begins. The last is compared with a slow model of the rule below, and a galaxy that's seen once is tried with many shapes of arms and clumps.

**A patch is a challenge only if at least two of its images are large enough to recognize.**
- Proved: a patch is a challenge just when a galaxy put behind it has two images whose measured area is at least 3 square arcseconds, and it asks for no smaller image. Each image that it asks for has a twin that would be accepted.
- Only tested: measuring those areas, and that a field can be finished by following its hints.

It's also proved that the logbook allows a patch to be unbent just when every image that it asks for is linked, that no contours are earned before the first link, and that the telescope's aim stays inside the field. That the page obeys those answers is tested.

## What counts as one image

A knot is a place where a galaxy's center is seen. **Two knots are separate images if the galaxy's own light, along the middle of the arc between them, falls below half of that at its center.** The page draws the line at 55%, so that it never misses such a dip. So an arc with three clear knots is three images, and a perfectly even ring is one.

- The center is the innermost twentieth of the galaxy's radius. Its arms and clumps of young stars never make a knot, however bright they are.
- The masses can also repeat just the outer part of a galaxy. That second view has no knot, and is an image only if it stands well apart: the way to any other has to lead 0.3 of a radius farther out on the galaxy.
- An image that a brighter galaxy all but hides is still an image, and can be linked wherever it shines through.
- Verdicts, hints and what a patch asks for all go by these images, and the size rule applies to each. "Seen 4 times" counts the ones that are large enough.
- A saved link is two places on the sky, and is judged again at each visit. A patch is unsolved while any image that it asks for is unlinked, whatever it was when the links were saved.

## What the brief left open

- An image's area is that of the galaxy's bright inner part, less whatever another galaxy outshines.
- Most fields have 12 challenges. A patch whose images come out too small is still there to see, but is left off the list.
- A patch asks only for the large galaxies that were put behind it. Small ones that happen to be doubled can be linked as well, and bring out contours, but don't count toward it.
- The contours are the true mass, uncovered bit by bit. They aren't a model fitted to your links.
- A golden galaxy at the heart of a mass fades with it when the patch is unbent.
- The physics is a thin lens with galaxies on three sheets, and each mass's pull fades to nothing at a distance. The tints and the spectra are made up, and the rings are larger than most real ones.

## The code

| In site/src | |
|-|-|
| sky/ | The masses, the galaxies, and how a field is laid out |
| hunt/ | Images, challenges, the logbook, hints and what's saved |
| optics/ | The telescope's aim, and turning rays into tiles of pixels, which runs as Wasm in workers |
| page/ | The state and the views. Only this folder and app.stet know about the browser |

It uses Stet's look, icons, dialog, shortcuts, extra/gestures and extra/zoomable's buttons. These were left:
- extra/zoomable's frame enlarges a finished picture, but the sky has to be traced again at each zoom.
- Toasts go away, but a verdict has photos to study and says what to do next.
- Tooltips aren't needed, since the few buttons have words or familiar icons.
- extra/panes would let the logbook be resized, but nothing in it gains from more width.
