# Reviews

## 2027-01-09, of f49c4d4

One small bug was found. Nothing gave a false link, a wrong weight or a panic.

**Tried,** with the built page in Chromium, by mouse, keys and emulated touch:
- Linking, unbending, weighing and switching the glare, alone and in the middle of each other. That included odd typed settings, drags that leave the sky, and odd `?field=` values.
- Some 1,300 random steps, with and without reduced motion. At 99 points, pressing G twice gave back every pixel of the sky.
- A killed browser, full and damaged storage, two tabs at once, 40 quick changes of field, a 5K screen, and a logbook of 6,256 links. With 88 links in one field that no patch asks for, the next link took 0.8 seconds.
- Outside the page: following the hints to the end of fields 1 to 2,500 on four sizes of screen, half of them without the glare. Also a sweep of fields 1 to 1,000 for two knots that are taken for one image, which found none that's seen with the glare shown.

### Bug

**1. In a small window on its side, the notice covers the spot that a hint says to click.**
- *Input:* open field 1 with an empty logbook, in a window of 480 by 320. Choose Hint twice, click the circled image at (488.7, 319.8), and choose Hint again. Click the middle of the new circle, at (469.2, 324.2).
- *Right answer:* "The Horseshoe is solved". README.md says that nothing on the page covers a hint's spot, and that following the hints finishes a field. Its panels are tested at this size.
- *What happened:* the notice says "Here's its twin. Click the middle of the dashed circle", but the whole circle is behind it, and the click does nothing. Asking again doesn't help, though dragging the sky does. It's the same at 533 by 320, 550 by 320 and 568 by 260, and fine at 568 by 320 and 640 by 280.
- The latest ticket accepts "the cramped sky in a tiny sideways window". It says so of weighing, but the owner may mean it to cover this too.

### For the owner to decide

README.md names the first three. The fourth it left out until this review.

1. **With the glare hidden, two plainly separate twins can be refused as one image.** In field 18, hide the glare and zoom in on The Whirlpool. There are two small rose spirals, at (383.0, 93.5) and (384.6, 94.5), and the light between them falls to 18% of their centers'. A click on the first marks the second, and a click on the second then says "That's the same image". Field 349 does the same at (777.6, 89.1) and (778.6, 91.1). Of the first 1,000 fields, 39 have such a pair, and in 25 it's a galaxy that a patch asks for. It follows from "a knot that's uncovered doesn't divide its arc", which the owner accepted while such a knot couldn't be seen. But SPEC.md accepts any two images of one galaxy, and the help says "you can link whatever you uncover". No patch becomes unsolvable.
2. **Two tabs that link at the same instant lose a link.** It happened in 20 of 20 scripted tries, with no warning. One person's hands are unlikely to do it, and the owner has accepted it before.
3. **One damaged trial hides all the others.** With a good trial for field 1 and `{"x":null}` as one for field 2, "1 weighed" is gone, and the page says nothing.
4. **One damaged link hides the whole logbook.** With field 1 solved, changing one saved `x` to a string gave "0 of 12 patches solved", and the page said nothing. "Next field" then saved an empty logbook. The old text stays in storage under "logbook.unread", but the page never offers it back. Like 3, this was only seen after editing storage by hand.
