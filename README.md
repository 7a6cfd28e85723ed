# Moving Picture Book Pages

An editor for a picture that moves on paper. It cuts a short keyframed loop into thin strips, which take turns across one printed picture. Slide a striped sheet over that, and the hornbill flaps.

It's a web page with no server, written in Stet. Stet's pages are experimental, and this one has been tried only in Chromium.

    stet run --watch      # serves it, and prints the address
    stet test --scripts   # needs Chromium, and Python 3 for the scripts in test/
    stet prove
    stet release          # writes the site to site/dist

## Using it

1. **Draw** ovals, boxes, polygons or freehand shapes, or start from the hornbill.
2. **Keyframe.** Pick a frame, and move, turn, stretch or reshape a shape there. The frames between its keys are filled in. With *All frames*, a change applies to the whole loop.
3. **Watch it on paper.** The playhead slides the overlay across the strips. Add spreading ink, or a crooked or missized overlay, to see the ghosts that they cause.
4. **Mend what's pink.** A shape that could vanish is ringed, and thin parts of wider shapes are hatched. The list names each such shape with its frames, and hatched paper as "Gaps". A click there picks the shape and goes to the frame. The hornbill's loose feather is too thin on purpose.
5. **Set the page's size,** by one click for a usual one. For colour to the edge, add a bleed, and either draw right across it or tick *Reflect the edges*. Shapes that stop short have a list of their own, where a click picks the shape and the frame.
6. **Print** the picture on paper and the overlay on clear film, at actual size, on the sheets that Print names. They come as one PDF or two SVG files, with crosses to line up and a ruler to check. The overlay's heading is a line below the picture's, so she can read both with the film in place.

The browser keeps the drawing, and *Save* and *Open* move it as a file. The **?** button lists the keys. Without a mouse, **N** makes a plain shape with the tool in hand, and **H** picks a handle for the arrows to move.

## The rules that it keeps

A *repeat* is one strip from every frame. These are **proved** for every drawing and every setting: 2 to 8 frames, strips of 0.2 to 1.5 mm, and every size and bleed.

- **Every strip belongs to exactly one frame, in a strictly repeating order.** The strips fill the page and its bleed with no gap or overlap, and only the two outermost can be cut short. Each strip has just its own frame's shapes, in their order, and no shape runs past the bleed's sides ([grating.stet](site/src/rules/grating.stet), [sheets.stet](site/src/rules/sheets.stet)).
- **The overlay's spacing matches the frame count and strip width.** A slit is one strip wide, and a bar covers the rest of the repeat. Slid to a frame, the overlay shows all of that frame's strips and none of any other's, over the whole trimmed page. Both sheets have their crosses and ruler in the same places ([sheets.stet](site/src/rules/sheets.stet)).
- **A shape narrower than one repeat is flagged on the frames where it could vanish,** and no other shape is. A shape with no flag has some ink under a slit on that frame. A flag has the shape's width, or a reason if it has no ink on the picture. It says "not printed" just when none of its ink is in the frame's strips ([narrow.stet](site/src/rules/narrow.stet), [coverage.stet](site/src/rules/coverage.stet)).
- **Every hatched place is accounted for in the list.** Each shape that shows there is named as hatched, unless it's flagged on that frame, and hatched paper is listed too. Nothing else is named. Finding the hatched places, and what shows in them, is only tested ([listing.stet](site/src/rules/listing.stet)).
- **A new key lands on its own frame, and replaces only the pose that was showing there.** Every other key is kept, even one that a shorter loop doesn't show. It's only tested that each edit sets its key this way, which frame a key falls on, and which of several keys shows ([track.stet](site/src/rules/track.stet)).
- **With *This frame*, Hide and Show change the open frame alone.** The shape keeps its pose there, and on every other frame of the loop it has just the outline that it had, or stays hidden. It's only tested that the buttons ask for this, and that it's one step of Undo ([track.stet](site/src/rules/track.stet)).
- **Changing the size loses no shape, key or pose, and never changes the strips.** Without scaling, the shapes are untouched. With it, every key keeps its time and is scaled, even one that a shorter loop doesn't show. Where a scaled pose ends up is only tested ([project.stet](site/src/rules/project.stet)).
- **The bleed changes nothing that's printed inside the trim,** and no trim mark is on the page or its bleed. The marks' exact places are only tested, and so is that the bleed changes no flag or hatching ([sheets.stet](site/src/rules/sheets.stet)).
- **Reflecting the edges changes nothing that's printed inside the trim, and keeps the strips' order.** Each place in the bleed then shows its own strip's frame, as that frame is drawn the same distance inside the trim. It's only tested that the tick changes no shape ([tiles.stet](site/src/rules/tiles.stet), [sheets.stet](site/src/rules/sheets.stet)).
- **With a bleed, a shape is short on just the sides where it comes within 1 mm of the page's edge, and nowhere reaches the bleed's.** With the edges reflected, it's the page's own edge that it has to reach. Reaching it at one spot is enough, so an empty list doesn't show that the bleed is filled ([bleed.stet](site/src/rules/bleed.stet)).
- **The sheet is the first that's large enough,** with the page centred across it and 54 mm above its bottom ([paper.stet](site/src/rules/paper.stet)).

**Where the proofs stop.**

- None of them reaches the screen, the PDF or the SVG files. They end at what should go on each sheet and in each list. Those about ink begin at each frame's outlines, and not at the keys.
- They take the printing to be perfect, and the overlay to be exactly lined up.
- A shape with no flag can still be mostly lost. Its width is how far its ink reaches across the picture, so a leaning stick or a thin leg on a wide body has no flag. Nor has a wide shape that's covered by others, or is white on white. Thin parts and slivers are left to the hatching, which is only tested.
- Ink is counted in squares of 0.1 mm, and a square has ink if its middle is inside the outline. So a finer hairline may count as none.
- They don't show that the page never panics, or that it's quick.

These are **only tested**:

- Writing the PDF and SVG files. At all 98 settings of the strips, with and without a bleed, and at generated sizes, the tests read the whole of each file for one busy drawing. They check every column, bar, cross, trim mark, box, colour and caption. They do that for the page's own downloads at the two extreme settings, in two sizes. The hornbill's files are byte for byte what they were before there were sizes. The readers are the tests' own, and not a press's. At 160 by 120 mm, the hornbill's files have also been looked at in Chromium's PDF and SVG viewers.
- The reflected files. At all 98 settings, and for generated shapes at generated sizes, a sample of places round the corners is compared with a plain model, and all that's inside the trim with a page that has no bleed. Unticked, one busy drawing's files with a bleed are byte for byte what they were before. One reflected picture has been looked at in Chromium's PDF and SVG viewers.
- Working out each frame's outlines from the keys, and leaving out hidden shapes.
- Whether an outline is inside the picture's edges, which tells "squashed flat" from "off the picture".
- Showing the strips, the overlay, the reflection and the flags on the screen, the line of shapes that are off the picture, and the cautions before printing. The preview is tested to be evenly lit in four windows, but strips that are finer than the screen's pixels still show a faint ripple until it's zoomed in.
- The hatching, which is compared with a place-by-place look at generated boxes, and tried on upright claws and notches of every size up to 1.9 by 3.6 mm. A hundred tangles of slanting shapes are pinned to the hatching that they've always had.
- Speed, in the built page. With 58 reeds on a page of 297 by 210 and 8 frames, a change or a reload is allowed 3 seconds, and takes about 1 on four cores. With 30, a drag is allowed half a second for each move. Six harder crowds of thin details are allowed 6 seconds for a change, and take up to about 2.
- The view from afar. It's compared with a plain model of the slits, to within 8 levels of 255, at 24 generated mixes of page, strips, flaws, playhead, window and zoom. In those, ink spreads by whole tenths of a millimetre, and the other spreads are tried on one page. At all 98 settings of the strips, slits that are alike give exactly one colour, and nothing under the bars shows. These tests look at a sample of the pixels, none within two repeats of an edge.
- A lost release, in the built page. With each tool and kind of handle, what's shown, saved and undone is compared with the same steps when the release is heard. The release is left out by the test, and no real menu opens.
- High contrast, dark and light, by the pixels of the built page and of Print. The themes are Chromium's emulations.
- The print flaws, the even white from afar, the sharpness figure, the tools, the keys, undo and saving.

These are **checked at run time**, and a file that breaks one is refused: the strips, size and bleed are in range, no two shapes share an id, every shape has a key, and its keys all have the same number of points, which is at least three.

Nothing has been tried on real paper. Nor has a press read the trim and bleed boxes. The flaws are a simple model, and the four printers are guesses. The files are in RGB, so a press will have to convert them.

## The page, its bleed and its sheets

- **Size.** The picture is a book's page as it's trimmed, 80 to 300 whole millimetres each way. When the size changes, shapes keep their size and their place from the top left corner. With *Scale the drawing*, every pose is instead scaled by the smaller of the two ratios of new to old, and the scaled page is centred on the new one. No shape, key or pose is lost, and the strips keep their width.
- **Bleed.** Shapes are printed 0 to 5 whole millimetres past all four edges. Frame 1's first strip begins at the page's left edge, and the strips carry on both ways. The stage shows the bleed beyond a trim line. The thumbnails, preview, flags, hatching and sharpness go by the trimmed page alone.
- **Short of the bleed.** With a bleed, a shape is at a side if it has ink in the page's outermost 1 mm there. It's then short if it has none in the bleed's outermost 0.1 mm, or with the edges reflected, none in the page's. Each shape is judged by itself, and none is moved for her. They're listed with their sides, and Print cautions of them, and still lets her print.
- **Reflect the edges.** When this is ticked, each place in the bleed has the colour of the place that's as far inside the trim line, and past a corner the page is reflected in both edges. Bare paper is reflected too, so what she drew in the bleed isn't printed or shown, though it's kept, and can still be picked. The stage shows the open frame's reflection, which can't be picked. No shape changes, and nothing that's printed inside the trim. Unticked, or with no bleed, the PDF and SVG files are what they were before there was a tick.
- **The strips aren't reflected.** Each strip in the bleed has the reflection of its own frame's drawing. Above and below the page, and wherever the frames are alike, that's just the printed page reflected. It differs only to the left and right, corners included, where something moves within a bleed's width of that side. A mirror image of the print would there run the frames backwards, as 3, 2, 1, 1, 2, 3, and the strips' strict order comes first.
- **Sheets.** Both use the first of A4 on its side, A3 on its side, A3 upright and A2 on its side that's at least 85 mm wider and taller than the page. The page is centred across it, and ends 54 mm above its bottom. With a bleed, the picture's sheet has two trim marks at each corner, and in the PDF a trim box and a bleed box.
- **Keeping it.** Size, bleed and the tick are saved with the drawing, and a change, with its scaling, is one step of Undo. Any other value, typed or in a file, is refused with its range. New drawings, and those saved before there were sizes, are 160 by 120 mm with no bleed. The tick is off for new drawings, and for those saved before it.

## From afar

Each place has the average of the colours that show across the nearest slit, each by its share of the slit's width. The red, green and blue levels are averaged plainly. So a part of the page where every slit shows the same thing is one even colour, and a ghost is a tint that changes only where the drawing does, or where a crooked or missized overlay drifts. A detail that falls between the slits stays unseen, and bare paper is white. So is a sliver at the page's side, if its nearest slit is past the edge.

## What it decides where the brief is silent

- A typed width and height take effect together, at *Set size* or Enter, since scaling to one and then the other would give a different drawing. *Scale the drawing* is off when the page opens, and isn't saved.
- The bleed's outermost 0.1 mm on a side runs the whole length of that side, corners and all.
- On the stage, a page that's taller than 4 by 3 is at most 62% of the window's height, and so is its preview. Handles and labels keep about the same size on the screen.
- Below, "the picture" is the trimmed page. So a shape that's wholly in the bleed is "off the picture", though it's printed on the part that's cut away, unless the edges are reflected.
- The overlay slides sideways. So a shape can be as short as 0.1 mm, as long as it's wide enough.
- A shape's width is its longest unbroken stretch of ink across the picture, at whatever height. What's past any of the four edges doesn't count, and if an edge cuts it into pieces with gaps between them, it's as wide as the widest.
- A shape with no ink on the picture is flagged as "not printed", with a reason in place of a width. It's "off the picture" if no part of its outline is inside the picture's edges, which one that only touches them isn't. Otherwise it's "squashed flat", as on the middle frame of a flip. Each has its own advice. Print cautions of these shapes in a line of their own, and calls a shape narrower than one repeat only for a frame where it has ink.
- A shape that's off the picture has its ring, but no label on the drawing. One line under the drawing names those of the open frame, front one first, and after four says how many more there are. With none there's no line, and the drawing doesn't move when it comes or goes. It wraps if it has to, and calls a shape with a blank name "Unnamed".
- A narrow shape is flagged even if it happens to lie on a strip, or is behind another shape. It isn't flagged on frames where it's hidden, so hide one that's meant to be off the picture.
- Hatching goes by the colours that show, in rows 0.4 mm apart, and paper is one of them. A thin part that joins something wide of its colour is hatched if it's 4 mm tall, which is ten rows, or if it's at least 2 mm tall and twice as tall as its widest row is wide. For that second rule, its height is measured to 0.1 mm. Shorter or blunter tips are left out, since every curve has those. A thin part that stands apart is hatched however short it is, as long as a row crosses it. Print cautions of both flags and hatching, and still lets her print.
- White that reaches the left or right side counts as wide for the hatching, since the sheet's margin carries it on, and a bleed doesn't change that. That goes for bare paper and for a white shape, though a narrow white shape is still flagged.
- Only the shape that's in front counts as showing in a hatched place, even if the one behind has its colour. During a drag, the list follows the hatching on the open frame, and catches up on the others when she lets go.
- When the number of frames changes, each key moves to the nearest frame. If several fall on one frame, the nearest shows, and an edit changes just that one. So changing the number back brings them all back, unless they were removed.
- A hidden key hides its shape until the next key. So with *This frame*, Hide and Show also put a key on any other frame that would otherwise change, which is usually just the next. It holds the pose that the frame had.
- If the page misses a release, the drag ends where she last held it, as soon as the pointer moves with no button down or there's a new press anywhere. A second finger isn't a new press, and nor is a touch during a pen's drag.
- In a high-contrast theme the paper is still white, and the inks, their dots and the hatching keep their colours. The timeline's marks take the theme's.
- Undo first takes back a drag that's under way, or the last corner of an open polygon. Putting the tool down drops that polygon.
- Between keys a shape turns the short way, so a full spin needs three keys.

## Limits

- A shape that's wholly covered, or is white on white, gets no warning for that.
- A sliver under 0.4 mm tall can lie between two rows, and be missed.
- The preview's print has a pixel for each 0.1 mm, so ink that spreads part of the way across one tints all of it. Where a slit's edge cuts such a pixel, a black ghost from afar can be out by about 12 levels of 255 with 0.5 mm strips, and 30 with 0.2 mm ones. It's still an even tint, and the sharpness figure isn't affected.
- A shape and its reflection meet exactly at the trim line. A viewer that smooths edges can show a pale line there, one pixel wide, as it does between strips, and so can Print's small picture. There's no gap in the files.
- Scaling to another shape and back again leaves the drawing smaller, since each step fits it inside the new page. Undo brings it back exactly.
- *Remove this key* removes every key that falls on its frame, even one that only a longer loop would show.
- *Remove point* changes every frame, even with *This frame* chosen, since all of a shape's keys have the same number of points.
- One spot of ink at the bleed's edge clears that whole side for its shape. So a shape that tapers there can leave a white line, and not be listed.
- With *All frames*, a stretch pulls the same side of the shape on every frame. So shortening a wing takes its root off the bird on the frames where it's flipped to point down.
- A short, blunt neck between two wide parts is spared as a tip is. It isn't hatched, though the parts can come apart in print.
- On a phone, a scroll that starts on a slider can move it, and so change the frames or the strip width.
- A click close to a polygon's last corner closes it, so a very short edge can finish it early. Undo then takes the whole shape, with all its corners.
- Freehand rounds a blunt corner, and bends the straight lines that meet there by several millimetres.

## The code

site/src/rules has the plain functions, site/src/state has the vars and what changes them, and site/src/views has the markup. The scripts in test/ drive the built page in Chromium, for what a page test can't do.

It uses Stet's look, icons, dialog, menus, tabs, toasts, tooltips, shortcuts, uploads, sortable, zoomable and undo. Three parts that might have fitted were left out:

- **data_table**, for the timeline, whose rows are layers to drag into order, and not records to sort or search.
- **panes**, since both pictures have the page's shape, and the page scrolls and stacks on a phone.
- **zoomable** round the stage, where a drag has to draw and not pan. The preview does use it.
