# Reviews

## 2027-01-09, of f49c4d4

One small bug was found. Nothing gave a false link, a wrong weight or a panic.

**Tried,** with the built page in Chromium, by mouse, keys and emulated touch:
- Linking, unbending, weighing and switching the glare, alone and in the middle of each other. That included odd typed settings, drags that leave the sky, and odd `?field=` values.
- Some 1,300 random steps, with and without reduced motion. At 99 points, pressing G twice gave back every pixel of the sky.
- A killed browser, full and damaged storage, two tabs at once, 40 quick changes of field, a 5K screen, and a logbook of 6,256 links. With 88 links in one field that no patch asks for, the next link took 0.8 seconds.
- Outside the page: following the hints to the end of fields 1 to 2,500 on four sizes of screen, half of them without the glare. Also a sweep of fields 1 to 1,000 for two knots that are taken for one image, which found none that's seen with the glare shown.

### Bug

**1. In a small window on its side, the notice covers the spot that a hint says to click.**
- *Input:* open field 1 with an empty logbook, in a window of 480 by 320. Choose Hint twice, click the circled image at (488.7, 319.8), and choose Hint again. Click the middle of the new circle, at (469.2, 324.2).
- *Right answer:* "The Horseshoe is solved". README.md says that nothing on the page covers a hint's spot, and that following the hints finishes a field. Its panels are tested at this size.
- *What happened:* the notice says "Here's its twin. Click the middle of the dashed circle", but the whole circle is behind it, and the click does nothing. Asking again doesn't help, though dragging the sky does. It's the same at 533 by 320, 550 by 320 and 568 by 260, and fine at 568 by 320 and 640 by 280.
- The latest ticket accepts "the cramped sky in a tiny sideways window". It says so of weighing, but the owner may mean it to cover this too.

### For the owner to decide

README.md names the first three. The fourth it left out until this review.

1. **With the glare hidden, two plainly separate twins can be refused as one image.** In field 18, hide the glare and zoom in on The Whirlpool. There are two small rose spirals, at (383.0, 93.5) and (384.6, 94.5), and the light between them falls to 18% of their centers'. A click on the first marks the second, and a click on the second then says "That's the same image". Field 349 does the same at (777.6, 89.1) and (778.6, 91.1). Of the first 1,000 fields, 39 have such a pair, and in 25 it's a galaxy that a patch asks for. It follows from "a knot that's uncovered doesn't divide its arc", which the owner accepted while such a knot couldn't be seen. But SPEC.md accepts any two images of one galaxy, and the help says "you can link whatever you uncover". No patch becomes unsolvable.
2. **Two tabs that link at the same instant lose a link.** It happened in 20 of 20 scripted tries, with no warning. One person's hands are unlikely to do it, and the owner has accepted it before.
3. **One damaged trial hides all the others.** With a good trial for field 1 and `{"x":null}` as one for field 2, "1 weighed" is gone, and the page says nothing.
4. **One damaged link hides the whole logbook.** With field 1 solved, changing one saved `x` to a string gave "0 of 12 patches solved", and the page said nothing. "Next field" then saved an empty logbook. The old text stays in storage under "logbook.unread", but the page never offers it back. Like 3, this was only seen after editing storage by hand.

## 2027-01-09, a second look, of 21936cf

Two small bugs were found. Neither loses saved work, and nothing gave a false link, a wrong weight or a panic. The code hasn't changed since the review above, so its findings still stand.

**Tried,** with the released page in Chromium, by mouse, keys and emulated touch:
- Taps where the notice is about to grow, on tablets and phones. Keys with the focus on the slider, in a setting and on a button that's just been disabled. A half-typed setting, and then another patch. The help or a second mouse button in the middle of a drag.
- The site in a subfolder, blocked storage, workers that don't load, a large default font, printing, and a reset of the browser's graphics. Also a tab that was frozen, or left and returned to by Back, while another tab linked.
- Stepping through 30 solved and weighed fields, often with a panel open. Both panels 1,220 times each, for patches drawn from fields 2 to 60 and windows from 24 sizes. They always fitted, and covered no asked image's heart and no unbent galaxy.
- Outside the page: a sweep of some 600 fields, with the glare shown, for views of one galaxy that have dark sky between them and still count as one image.

### Bugs

**1. A tap on a galaxy beside the notice also presses the button that then appears there.**
- *Input:* on a touch screen of 1024 by 768, solve The Horseshoe in field 1, and reload. Drag the sky until the arc at (488.7, 319.8) is 596 pixels from the window's left and 701 from its top. That's in plain sight, 55 pixels to the right of the notice. Tap the arc. With no drag, a tap at pixel (600, 710) does the same.
- *Right answer:* the image is held, and the notice says "Now find its twin", as it does for a mouse click there. README.md says that a click picks what's seen.
- *What happened:* the same tap pressed "Let go", so nothing was held, and the notice still said "Find a galaxy that appears twice". Tapping again doesn't help, though dragging the sky does. It's the same under that button's place at 1180 by 820, 820 by 1180 and 932 by 430. An upright phone of 390 by 844 was fine.
- *Also:* with an empty logbook at 1024 by 768, tap (488.7, 319.8), drag its twin at (469.2, 324.2) to pixel (663, 701), and tap that. The link is made, but "Weighing The Horseshoe" opens unasked, in place of "The Horseshoe is solved".

**2. After the browser's graphics are reset, the sky stays black, with no warning.**
- *Input:* open field 1 with the 2D canvas accelerated, solve The Horseshoe, and restart the GPU process, as a driver's reset does. Here that was DevTools' `Browser.crashGpuProcess`, with SwiftShader as the GPU. No real device was tried.
- *Right answer:* the same picture comes back, or the page says to reload, as it does when the sky doesn't load. The browser itself recovers, and the canvas can be drawn on again.
- *What happened:* 30 seconds later the sky was all black, and the small photos were empty. A drag brought back the contours, the threads and a strip of new sky, but no galaxy in the part that had been in view. Zooming in and out again left black bands. A reload mends it, with the link kept. Without acceleration the sky came back at a drag, but the photos didn't.

### For the owner to decide

1. **With the glare shown, a faint arc can be refused as "the same image" as a twin that's far from it.** In field 447, click the faint violet arc at (541.6, 563.5). The page marks the bright violet spiral at (561.9, 547.2), which is 26 arcseconds away, across the mass. A click on that spiral then says "That's the same image". Between them, the galaxy's light falls below a quarter of what README.md calls enough to see. Of 500 fields spread over the 9,999, 13 have such a pair, and the page refused all 13. Each follows README.md's rule that a view with no knot has to stand 0.3 of a radius apart. But SPEC.md accepts any two images of one galaxy, and these look like two. README.md's test "for views with dark sky between them" only tries much wider gaps.
