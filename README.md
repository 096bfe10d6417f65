# Galaxies Bent by Gravity

This is a game about finding masses that can't be seen. Heavy things bend passing light, so one distant galaxy can appear in several places, often stretched into arcs and rings. You pan a telescope across a field of some 18,000 galaxies, link the images that you think are one galaxy, and the mass in front of them comes to light. Nothing in the sky is a stored picture: each pixel is a ray, bent by the masses and followed to whatever it hits.

It's a web page written in Stet. Stet's pages are experimental, and this one has only been tried in Chromium.

## Your first patch

A *patch* is the piece of sky around one clump of hidden masses. Places are given as (x, y), in arcseconds from the field's top left corner. To start the page, run this in the project's folder. It needs Node 22.15 or later.

    stet run --watch

1. **Look.** Open http://127.0.0.1:8080/?field=1. Near the middle is a broken blue ring around a golden galaxy. This patch is The Horseshoe.
2. **Solve it.** Click the brightest part of the right-hand arc, at (488.7, 319.8). The notice under the sky says "Now find its twin". Click the brightest part of the left-hand arc, at (469.2, 324.2). It says "The Horseshoe is solved", and violet contours map the mass.
3. **Unbend it.** Choose "Unbend the light". The mass fades, and the arcs slide together into the galaxy as it really is. Then choose "Bend it back".
4. **Weigh it.** Choose "Weigh" in the logbook, which is the list beside the sky. Type 480 for "Center x", 320 for "Center y" and 11.2 for "Strength", and choose "Record". The logbook says "Weighed 31.4 trillion suns (truly 32.8)" and "1 of 12 patches solved, 1 weighed".

Drag and zoom to find the other eleven, or choose **Hint**. A wrong guess costs nothing, and your work is saved in the browser.

## What's proved, and what's only tested

A few words are needed here.
- An *image* is one appearance of a galaxy, and two images of one galaxy are *twins*. An image's *heart* is the spot that a hint circles and a link saves.
- Two images are *joined* if links lead from one to the other, directly or by way of any others.
- A patch *asks for* certain large images. They're the ones that you have to join to solve it.
- A *lantern* is a golden galaxy that sits on a mass, and the lanterns' light is the *glare*, which you can hide.
- A *trial* is the mass that you shape to weigh a patch. It *fits* if it accounts for the asked images.

**The sky.** It's proved that each pixel shows the galaxies where its bent ray lands, and that a click picks the brightest one there that can be seen. Both go by the same masses, except that unbending lightens one patch's in the picture. Hiding the glare gives just the picture that there would be with no lanterns. A click then never picks one, and any click that picked something else still picks the same image. The middle of the telescope's view stays inside the field. The law of bending, the galaxies' looks and colors, which of them are lanterns, and the contours' shapes are only tested.

**Links.** It's proved that a link is refused as "Two different galaxies" just when different galaxies are seen at its two clicks. Otherwise it's accepted, unless the page counts both clicks as one image. That holds whichever way the glare is at each click. Where one image ends and the next begins is only tested, so the proofs alone would let two twins be refused as "the same image".

**Patches.** It's proved that a patch counts just when a galaxy that was put behind it has two images large enough to recognize, and that it asks for all such images and no others. A link between the hearts of two asked twins is always accepted. A patch is solved exactly when each galaxy's asked images are joined, and then, and only then, it can be unbent and shows all its contours. Until then, contours show only in a circle around each linked image. Measuring the images, the size of those circles, the count of links to go, and the sky beyond an unbent patch are only tested.

**Hints.** It's proved that hints run out just when the field is solved. A click on the very middle of a hint's circle picks the circled image, which is never joined to the one you hold, and always has a link left to make. That there's room to click there, and that following the hints finishes a field, are only tested.

**Saved links.** It's proved that the logbook never holds a false link, even one from storage, and that a true one is added unless its images are joined already. Two images whose link was accepted stay joined, whatever is linked later, and no other field's links change. The compiler checks that only making a link, opening a field and recording a trial write to storage. What they write, the trip through JSON, and reading older or damaged text are only tested.

**Weighing.** It's proved that a trial only has allowed values, and fits just when each galaxy's asked images trace back close together and its center is near the true one. Only one that fits is recorded, in place of that patch's and no other's. Whatever is in storage, a patch counts as weighed just when it's solved and its saved trial fits. A hint says to record just when the trial fits, and never changes the strength. Until then, it leads toward one best trial, so long as the trial differs from that. Tracing the images back and the figures that are shown are only tested. So is that the best trial is the nearest to the truth and fits, and that weighing changes nothing else.

The proofs don't rule out a panic, and they take it that whatever is saved is read back. They also stop at the page, so turning a click into a ray, forgiving a near miss, drawing, the panels, and acting on the answers above are only tested, in Chromium. Touch, and a reset of the browser's graphics, have been tried on no real device.

## The rules

### The sky

- There are 9,999 fields, and `?field=7` is the same sky for everyone.
- Drag to pan, and scroll or pinch to zoom. With the focus on the sky, the arrows pan, + and - zoom, and Enter picks what's in the middle. A tap on the sky does just what a click does.
- Each galaxy is listed once, at its true place. One function, `Lens.bend`, turns the rays for the picture, for picking and for the contours.
- The physics is a thin lens with galaxies on three sheets, and each mass's pull fades to nothing at a distance. The tints and the spectra are made up, and the rings are larger than most real ones.
- A galaxy can be clicked anywhere within its radius, and beyond that wherever its light can be seen. The limit is 0.04 in all three colors together, which adds about 17 of 255 to each. Where galaxies overlap, a click goes to the brighter one.
- If the browser resets its graphics, the sky and the small photos come back by themselves, and nothing that's under way ends. If the browser hasn't given the sky's canvas back within three seconds, the page says to reload.

### What counts as one image

A *knot* is a place where a galaxy's center is seen, and the center is the innermost twentieth of its radius. Arms and young stars never make a knot, however bright they are. A *view* is any piece of sky where the galaxy, or some part of it, is seen once.

- **Two knots are separate images if the galaxy's own light, along the middle of the arc between them, falls below half of that at its center.** The page draws the line at 55%, so that it never misses such a dip. So an arc with three clear knots is three images, and a perfectly even ring is one. Knots that a bright arc joins by way of other knots are one image.
- A knot behind the glare divides its arc like any other, whether the glare is shown or hidden. One that any other galaxy hides doesn't, even where a sliver of it shows.
- The masses can also repeat just the outer part of a galaxy. That view has no knot, and is an image of its own if the way to any other has to lead 0.3 of a radius farther out on the galaxy.
- **Two views of the same part of a galaxy are separate images if dark sky parts them, however faint either is.** Dark means that this galaxy, taken alone, couldn't be clicked there. A speck of under a quarter of a square arcsecond may go either way, and so may a gap of under half an arcsecond, or a thread of light that's under a fifth of one wide.
- That rule doesn't cover *different* parts. **So two faint views of different parts of a galaxy may count as one image,** even with dark sky between them.
- A galaxy that's seen once is one image. Outlying young stars stay with their image, unless they're a second view of something that it shows already, when the rule for dark sky applies.
- Where only dark sky, or a knot behind the glare, divides an image, any part that doesn't have the heart is *set apart*. It's an image of its own, which is marked where it's clicked, and can be linked like any other.
- A click on a heart picks that very image. Any other click picks the nearest of its galaxy's images, unless that one is in another view. Where two images run into each other, they meet in a cut across the arc, and a click goes to the knot on its own side.
- An image that a brighter galaxy all but hides is still an image, and can be linked wherever it shines through. If another galaxy is over an image's knot, its heart is the best spot with a quarter of an arcsecond clear on each side.

### Solving a patch

- An image is large enough if it measures at least 3 square arcseconds. That's the area of the galaxy's bright inner part, which fades out from 0.6 to 0.8 of its radius, less whatever another galaxy outshines.
- Images are always measured with the glare shown, and as if nothing were set apart. One that's set apart is never asked for, whatever its size.
- Certain galaxies are put behind each patch. A patch is a *challenge*, and is counted once in its field, just when one of those has two images that are large enough and can be clicked. It asks for all such images of those galaxies, and for no others.
- Most fields have 12 challenges, and 92 have 11. A patch whose images come out too small is still there to see.
- A patch is solved when, for each galaxy that it asks for, all the asked images are joined. The links may lead by way of images that aren't asked for. Twins of other galaxies can be linked too, and bring out contours, but don't count.
- A true link is drawn and saved unless its two images are already joined. Then it's still accepted, and adds nothing. A refused link changes nothing.
- After a link, the image stays held while some asked image of its galaxy isn't joined to it. The notice counts those that have no link, and if they all have one, it says that the groups still have to be joined. The exception is a link in a solved patch, which leaves nothing held and says nothing of groups.
- If every asked image has a link but the patch is unsolved, its entry adds the fewest links that would solve it: "4 of 4 images linked, 1 link to go".
- The contours are the true mass, and not a model fitted to your links. A small circle of the nearest patch's shows around each linked image, and a solved patch shows them all.

### Hints

- Hint leads to the nearest unsolved patch, and after that circles an image. It leads on until all the asked images are joined, and circles those with no link first.
- If another tab joins the circled twin to the held image, the hint ends and the image is let go.
- A click inside the circle picks what's under the pointer, as it does everywhere, so the notice says to click the middle.
- In a very small window on its side, such as 480 by 320, the notice can lie over the circled spot. Drag the sky to bring the spot out.

### Unbending

- Only a solved patch can be unbent. Its lanterns fade with its masses, and the sky beyond their reach stays as it was.
- The "Behind…" panel shows a portrait of each asked galaxy. "Seen 4 times" counts the images that are large enough.
- The panel closes once its patch is no longer solved, as when the site's storage is cleared.
- From 320 pixels wide, everything stays inside the panel, with no scrolling. The portraits are left out of a window that's under 480 pixels high, or under 560 if it's upright.
- It doesn't cover the unbent galaxies. The telescope moves them above it as it opens, and frames them again whenever the window changes size.
- In a small window on its side, where the sky is too narrow to hold it, it lies across the logbook too. That's under 560 pixels wide, or under 640 if there are portraits.

### Weighing

All of a galaxy's images come from one place, so the right mass traces them back to one place. Two images leave the weight less certain than four, since a mass that's off center, or of the wrong shape, can bring two together at the wrong strength. Weighing never changes the sky's picture, the links or what's solved.

**The panel.** A solved patch offers "Weigh" beside "Unbend", in the logbook and the notice. Clicks on the sky pick nothing while the panel is open.
- The patch is framed as the panel opens, and again whenever the window changes size, so that its images are uncovered. Choosing "Weigh" again for the same patch frames it again and keeps the trial.
- Weighing and unbending each end the other. Close, Escape, changing field or the patch becoming unsolved ends weighing too, and an unrecorded trial is dropped. Panning away doesn't end it.
- The panel fits the same windows as the "Behind…" panel. In a window on its side that's under 480 pixels high or 640 wide, it goes under the logbook. On an upright phone that's under 560 high, it takes the logbook's place.

**The trial** stands in for the patch's heaviest mass, and the smaller ones are given. It bends rays by the same law, with a core of a fifth of its strength. Lengths are in arcseconds.

| Setting | Allowed | Starts at |
|-|-|-|
| Center, x and y | anywhere in the field, in steps of 0.1 | the mean of the asked images' hearts |
| Strength | 2 to 25, in steps of 0.1 | 4 |
| Flattening | 0 to 0.30, in steps of 0.01 | 0 |
| Direction | 0 to 179 whole degrees, clockwise from rightward | 0 |

- A typed setting is taken at Enter, or when the focus leaves it. A number goes to the nearest allowed value, a comma counts as a decimal point, and anything else is ignored.
- A typed direction stops at 0 and 179, but a dragged or hinted one comes round, so a true direction of 179.7 is hinted as 0.
- Dragging the cross or the inside of the outline moves the trial. The outline and its square knobs set the strength, and the round knobs flatten and turn it. Dragging elsewhere pans, and a pinch leaves the trial alone, even if it starts on it.
- "Hide marks" hides the trial and its dots too, and then every drag pans. Weigh and Hint bring them back.

**The dots** replace the links' threads. Each asked image has one, where its heart is traced back through those masses to its galaxy's distance. A heart that doesn't show the galaxy's very center is allowed for, so the true mass would put every dot exactly on the center.
- The *miss* is the greatest distance between two dots of one galaxy, and is shown rounded up to a tenth.
- The *weight* is the strength squared, over 4, in trillions of suns, and is shown to the nearest tenth.
- The trial fits if the miss is at most 1 and its center is within 2 of the true one. If only the center is wrong, the panel says that the contours put the mass elsewhere.

**Record** works only when the trial fits. It saves the trial in place of the patch's earlier one, and reveals the true weight and outline.
- A patch counts as weighed just while it's solved and its saved trial fits, and its true weight is never shown otherwise. So a saved trial outlasts its links, and counts again once its patch is solved again.
- Weighing again starts from the saved trial, even if that doesn't fit. One with a value that isn't allowed is ignored.

**Hint** works while weighing, even in a finished field. If the trial fits, it says to record. Otherwise it corrects the first of center, flattening and direction that isn't the allowed value nearest the truth. Once those are right, it only says "heavier" or "lighter".

### Hiding the glare

Lanterns drown out whatever is behind them. **Hide glare**, or G, takes away all their light, across the whole field and in the small photos. Other galaxies and stars stay, even golden ones.

- It takes away only light, never mass, so every arc stays exactly where it was. "Show glare" gives exactly the picture that there was before.
- Switching doesn't move the telescope, let go of a held image, or end a hint, an unbending or a trial. A lantern that's held stays held, though its photo goes dark.
- It's independent of "Hide marks". It lasts until it's switched back, also in another field, but each visit starts with the glare shown.
- A click picks what's seen. So a hidden lantern can't be picked, and an image that it drowned out can. Every link counts with the glare either way.
- "Hide marks" and "Hide glare" shrink to icons where the sky is under 544 pixels wide. Under 352, Hint loses its icon, so that a phone's buttons keep to one row.

### What's saved

- Links and recorded trials are kept in the browser, where they outlast a crash. They're saved apart, so a damaged trial costs no links.
- A saved link is two places on the sky, and all of them are kept. Links and trials are judged again at each visit, and so is whether a patch is solved. One that an earlier version solved by separate groups is unsolved until they're joined.
- A place is read back as if it were clicked again, and can have two marks. One that's only seen without the glare has `"glare":"hidden"`, and is always judged without it. One in an image that's set apart has `"is_set_apart":true`. A place without that mark is judged as if nothing were set apart, so an older link joins just what it did.
- An entry that's readable but is judged false is ignored, with no warning.
- A link or trial that can't be read costs only itself. The rest still count, and outlast later saves. If the text of the links, or of the trials, can't be read at all, none of those count, and new ones are saved as usual.
- After either kind of damage, the logbook says "Some saved work couldn't be read" for the rest of that visit. So it does if only the number of the latest field is damaged.
- The next save leaves out what couldn't be read, so later visits aren't warned. The exception is the text that the first versions saved, which is never written again.
- A new link or trial is lost if storage is full, and the page then says so.
- Tabs don't take turns at storage. So if two of them save within a few milliseconds of each other, one's link or trial may be lost, with no warning.

## For programmers

    stet test           # the page's tests need Chromium, and --scripts needs Python too
    stet prove
    stet release        # writes the site to site/dist

| In site/src | What's there | Start with |
|-|-|-|
| sky/ | The masses, the galaxies, and how a field is laid out | sky.stet |
| images/ | Telling a galaxy's images apart, and which one a click is on | image.stet |
| hunt/ | Challenges, the logbook, hints and the saved links | logbook.stet |
| weigh/ | The trial, its dots and outline, hints for it, and the saved trials | fit.stet |
| optics/ | The telescope's aim, and turning rays into tiles of pixels, which runs as Wasm in workers | exposure.stet |
| page/ | The state, storage and what's drawn. Only this folder and app.stet know about the browser | activities.stet |

The tests share sky/samples.tests, hunt/first_field.tests, images/sweep.tests, page/stargazer.tests and page/weigher.tests.

### How far the checks go

- **Bending** is compared with rings, positions and magnifications worked out by hand. The proofs take each galaxy to end within a square, which is tested. In every field, tests check that no neighbor bends an unbent patch's galaxies, and that no patch's contours reach a neighbor's.
- **The search for images** takes it that the masses never spread rays more than 7 times. A test checks that over the whole sky of every field, and the most is 6.4, in field 1059.
- **Where an image ends** is compared with slow sweeps that don't use the search: one for the knots, one for an arc's whole width at each knot, and two for dark sky. It's also compared with the same galaxy in an empty sky, and areas with a finer sweep. Five fields are held to asking for just what they always have. Given the views that the page finds, it's proved that a click picks the image whose heart it's on or else the nearest, unless that's in another view. It's also proved that clicks in two views are accepted, and that nothing that's set apart is asked for.
- **Following the hints** is tried in a few fields by `stet test`. slow/every_field.stet solves and weighs all 9,999, where the best trial misses by at most 0.23, and checks that the weighing frames every patch's arcs.
- **Windows.** Both panels are tried in some twenty sizes. Taps, with emulated touch, and a hint's spot are each tried in four.
- **Crashes.** test/graphics_reset.py restarts Chromium's graphics process, with a GPU that's drawn in software, and compares the whole window before and after. A test checks where links are kept, but a real crash of the browser was only tried by hand.
- That each patch has its list of the galaxies put behind it is checked at run time.

### Stet's parts

The page uses Stet's look, icons, dialog, shortcuts, extra/gestures and extra/zoomable's buttons. These were left:
- extra/zoomable's frame enlarges a finished picture, but the sky has to be traced again at each zoom.
- Toasts go away, but a verdict has photos to study and says what to do next.
- A dialog would block the sky, which has to be dragged while the weighing panel is open.
- Tooltips aren't needed, since the few buttons have words or familiar icons.
- extra/panes would let the logbook be resized, but nothing in it gains from more width.
