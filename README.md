# Moving Picture Book Pages

This is an editor for a picture that moves on paper. You draw a short loop of frames, and it gives you two sheets to print: a picture on paper, and a striped *overlay* on clear film. Slide the overlay across the picture, and the hornbill flaps.

- A **strip** is a thin, upright slice of one frame. The frames' strips take turns across the picture.
- A **slit** is a clear gap between the overlay's black bars. It's one strip wide, so the slits show one frame at a time.
- A **repeat** is one strip from every frame. Four frames of 0.5 mm strips make a repeat of 2 mm. Anything narrower than that can fall between its frame's strips, and vanish.
- A **key** is a pose that you give a shape on one frame. The frames between its keys are filled in for you.
- The **bleed** is a border that's printed past the page's edges and then trimmed off, so that a knife that slips leaves no white line. "The picture" always means the trimmed page, without it.

## Starting it

It's a web page with no server, written in Stet. Run this from the project's top, and open the address that it prints.

    stet run --watch

Stet's pages are experimental, and this one has been tried only in Chromium.

### An example: mend the hornbill, and print it

1. The page opens on the hornbill. If it has kept another drawing, choose **New** and then **The hornbill**. It asks before it replaces your work.
2. Find the list called *Too thin to survive*. The Loose feather is 1.8 mm wide on frames 1 and 3, which is less than the repeat of 2.0 mm. Click **Frame 1: 1.8 mm**. That picks the feather, which has a pink ring round it.
3. Click **All frames**, above the drawing, so that your change applies to the whole loop.
4. Press **H** four times, to circle the handle on the feather's right side. Then press **Shift** and the **right arrow**, which pulls it out by 5 mm. The ring goes, and the feather leaves the list.
5. Click **Print**. It cautions that "3 frames have hatched details, which could vanish." Those are thin parts of the Body and the Far wing, which the bird can do without.
6. Click **Download both as a PDF**. You get `The hornbill flies home.pdf`, which has the picture on its first page and the overlay on its second.

Print both at actual size on A4 on its side, and check their rulers. Lay the film on the paper so that the four crosses meet, and slide it slowly to the right.

### Making your own

Choose **New** and then **Blank page**, and draw ovals, boxes, polygons or freehand shapes on the *stage*, at the top left. Pick another frame, and move, turn, stretch or reshape a shape to give it a key there. The preview, *On paper*, slides the overlay as the loop plays. Add spreading ink, or a crooked or missized overlay, to see the ghosts of other frames that they cause. Then mend what's pink: a narrow shape is *flagged* with a ring, and a thin part of a wider one is *hatched*. Last, set the page's size and bleed, and print.

The **?** button lists the keyboard's shortcuts. Without a mouse, **N** makes a plain shape with the tool in hand, and **H** picks a handle for the arrows to move.

## What is proved

These hold for every drawing and every setting. The modules that are named are in site/src/rules.

| What is proved | Where |
|-|-|
| **Every strip belongs to exactly one frame, in a strictly repeating order.** The strips fill the page and its bleed, and only the two outermost can be cut short. Each has just its own frame's shapes, in their order. | grating, pieces, sheets |
| **The overlay's spacing matches the frame count and strip width.** Slid to a frame, it shows all of that frame's strips on the picture, and none of any other's. | grating, sheets |
| **A shape that's narrower than one repeat is flagged on that frame, and no other shape is.** The flag's width and its "not printed" are right. A shape with no flag has some ink under a slit. | narrow, coverage |
| **Whatever is found in a hatched place is listed, unless it's flagged there.** Nothing else is listed as hatched. | listing |
| **A new key lands on its own frame, and replaces only the pose that was showing there.** | track |
| **With *This frame*, Hide and Show change the open frame alone,** and the shape keeps its pose there. | track |
| **Changing the page's size loses no shape, key or pose, and never changes the strip width.** That includes keys that a shorter loop doesn't show. | project |
| **Neither the bleed nor its reflection changes what's printed on the picture.** No shape runs past the bleed's sides, and no trim mark is on the page or its bleed. | sheets, cuttings, guides |
| **Each place in a reflected bleed is printed from its own strip's frame,** as that's drawn the same distance inside the trim. | tiles, cuttings |
| **A shape is listed as short of the bleed on just the sides that the rule below gives.** | bleed |
| **The sheet is the first that's large enough,** and the page has its set place on it. | paper |
| **Both sheets have their crosses and ruler in the same places.** Those and the trim marks are at least 10 mm inside the sheet. | sheets, paper |

The proofs begin at each frame's outlines, or at the keys where they speak of keys. They end at what should go on each sheet and in each list, so none reaches the screen or the files. They take the printing to be perfect and the overlay to be exactly lined up. They don't show that the page never panics.

## What is only tested

| What is only tested | How |
|-|-|
| **Writing the PDF and SVG files,** and the exact places of their marks | The tests' own readers read back whole files, at all 98 settings of the strips and at generated sizes. Reflections are compared with a plain model at a sample of places. Two drawings' files are pinned byte for byte. |
| **Finding the hatched places,** and what shows in them | They're compared with a place-by-place look at generated boxes, and tried on claws and notches of every small size. A hundred tangles of slanting shapes are pinned. |
| **Getting from the keys to the outlines** | The tests cover which frame a key falls on, which of several shows, the poses in between, hidden shapes, and where a scaled pose ends up. |
| **What the controls do** | Page tests work the tools, shortcuts, Undo, saving and the example above. They check that edits, Hide and Show set the right keys, that a bleed changes no flag or hatching, and that reflecting changes no shape. |
| **What the screen shows** | Page tests read back the stage, the lists, Print's cautions, the print flaws and the sharpness figure. They also tell "squashed flat" from "off the picture". |
| **The preview** | It's evenly lit in four windows. From afar, a sample of its pixels, away from the edges, is within 8 levels of 255 of a plain model. |
| **A lost release, and high contrast** | Scripts drive the built page. The lost release and the themes are emulated. |
| **Speed** | With 58 reeds on 8 frames, a change or a reload is allowed 3 seconds, and takes about 1 on four cores. With 30, a drag is allowed half a second a move. Six harder crowds are allowed 6 seconds a change. |

Nothing has been tried on real paper, or by a press. The files have been looked at only in Chromium's viewers.

## The rules

### Frames and keys

- A loop has 2 to 8 frames, and a strip is 0.2 to 1.5 mm wide. Frame 1's first strip begins at the page's left edge.
- With *This frame*, a change makes a key on the open frame. With *All frames*, it applies to the whole loop.
- Between keys a shape turns the short way, so a full spin needs three keys.
- When the number of frames changes, each key moves to the nearest frame. If several fall on one frame, the nearest shows, and an edit changes just that one. Changing the number back brings them all back, unless they were removed.
- A hidden key hides its shape until the next key. So with *This frame*, Hide and Show also put a key on any other frame that would have changed, which is usually just the next. It holds the pose that the frame had.

### Drawing

- Undo first takes back a drag that's under way, or the last corner of an open polygon. Putting the tool down drops that polygon.
- If the page misses a release, the drag ends where you last held it, as soon as the pointer moves with no button down or there's a new press anywhere. A second finger isn't a new press, and nor is a touch during a pen's drag.
- A page that's taller than 4 by 3 takes at most 62% of the window's height, on the stage and in the preview. Handles and labels keep about the same size on the screen.
- In a high-contrast theme the paper is still white, and the inks, their dots and the hatching keep their colours. The timeline's marks take the theme's.

### Flags

- The list of what's too thin names each flagged or hatched shape, with its frames. A click on a frame, in either list of warnings, picks the shape and opens that frame.
- A shape's width is its longest unbroken stretch of ink across the picture, at whatever height. What's past an edge doesn't count, and if an edge cuts it into pieces, it's as wide as the widest. The overlay slides sideways, so a wide shape can be as short as 0.1 mm.
- A narrow shape is flagged even if it happens to lie on a strip, or is behind another shape. Its flag says "not printed" just when none of its ink is in the frame's strips.
- A shape with no ink on the picture has a reason in place of a width, and each reason has its own advice. It's "off the picture" if no part of its outline is inside the picture's edges, even if it touches them or lies in the bleed. Otherwise it's "squashed flat", as on the middle frame of a flip.
- A shape isn't flagged where it's hidden, so hide one that's meant to be off the picture.
- A shape that's off the picture has its ring, but no label. A line under the stage names those of the open frame, front one first, and after four says how many more there are. A blank name is given as "Unnamed". The line wraps if it has to, and the drawing doesn't move when it comes or goes.

### Hatching

- Hatching goes by the colours that show, in rows 0.4 mm apart. Paper is one of them, so a narrow gap is hatched as a thin leg is.
- A thin part that stands apart is hatched however short it is, as long as a row crosses it.
- One that joins something wide of its colour is hatched if it's 4 mm tall, which is ten rows. It's also hatched if it's at least 2 mm tall and twice as tall as its widest row is wide, measured to 0.1 mm. Shorter or blunter tips are left out, since every curve has those.
- White that reaches the left or right side counts as wide, since the sheet's margin carries it on. That goes for bare paper and for a white shape, though a narrow white shape is still flagged.
- The list names the shape that's in front at a hatched place, even if the one behind has its colour. It names hatched paper as "Gaps".
- During a drag, the list follows the hatching on the open frame, and catches up on the others when you let go.

### The page's size

- The page is 80 to 300 whole millimetres each way, and one click gives a usual size. A typed width and height take effect together, at *Set size* or Enter.
- When the size changes, shapes keep their size and their place from the top left corner.
- With *Scale the drawing*, every pose is instead scaled by the smaller of the two ratios of new to old, and the scaled page is centred on the new one. That tick is off when the page opens, and isn't saved.

### The bleed and its reflection

- The bleed is 0 to 5 whole millimetres on all four sides, and the strips carry on across it. The stage shows it beyond a trim line. The thumbnails, preview, flags, hatching and sharpness go by the picture alone.
- For colour to the edge, either draw right across the bleed, or tick *Reflect the edges*. Each place in the bleed then has the colour of the place that's as far inside the trim line. Past a corner, the page is reflected in both edges. With no bleed, the tick does nothing.
- Bare paper is reflected too. So what you drew in the bleed isn't printed or shown, though it's kept, and can still be picked. The stage shows the open frame's reflection, which can't be picked.
- The strips themselves aren't reflected, since that would run the frames backwards. Each strip in the bleed has the reflection of its own frame. So where something moves close to the left or right side, the bleed isn't a mirror image of the print.
- With a bleed, a shape is *short* on a side if it has ink in the page's outermost 1 mm there, and none in the bleed's outermost 0.1 mm, which includes the corners. With the edges reflected, it's the page's own outermost 0.1 mm that it has to reach.
- Each shape is judged by itself, and none is moved for you. Those that are short have a list of their own, with their sides.

### The view from afar

- In the preview's *From afar*, each place has the average of the colours across the nearest slit, each by its share of the slit's width. The red, green and blue levels are averaged plainly.
- So where every slit shows the same thing, the colour is even, and bare paper is white. A ghost is a tint that changes only where the drawing does, or where a crooked or missized overlay drifts.
- A detail that falls between the slits stays unseen. A sliver at the page's side is white if its nearest slit is past the edge.

### Printing

- The sheets come as one PDF or as two SVG files. Both use the first of A4 on its side, A3 on its side, A3 upright and A2 on its side that's at least 85 mm wider and taller than the page. The page is centred across it, and ends 54 mm above its bottom.
- The overlay's heading is a line below the picture's, so both can be read with the film in place.
- With a bleed, the picture's sheet has two trim marks at each corner, and in the PDF a trim box and a bleed box.
- Print gives up to four cautions, and still lets you print. They count the narrow shapes that have ink, the shapes with no ink on some frame, the frames with any hatching, and the shapes that are short of the bleed.

### Saving

- The browser keeps the drawing, and *Save* and *Open* move it as a file.
- The size, the bleed and *Reflect the edges* are saved with it. A change to one, with any scaling, is one step of Undo.
- A new drawing is 160 by 120 mm, with no bleed and no reflection. An older saved drawing that lacks any of those settings opens with the same values for them.
- A size or a bleed that's out of range or not whole, typed or in a file, is refused with its range.
- A file is checked as it's opened. It's refused unless its strips are in range, no two shapes share an id, and every shape has a key. All of a shape's keys must have the same number of points, which is at least three.

## Limits

The warnings can miss these:

- A shape with no flag can still be mostly lost, as a leaning stick or a thin leg on a wide body can. Those are left to the hatching.
- A shape that's wholly covered, or is white on white, gets no warning for that.
- Ink is counted in squares of 0.1 mm, by whether the middle of each is inside the outline. So a finer hairline may count as none.
- A sliver under 0.4 mm tall can lie between two rows, and not be hatched.
- A short, blunt neck between two wide parts is spared as a tip is, though the parts can come apart in print.
- One spot of ink at the bleed's edge clears that whole side for its shape. So a shape that tapers there can leave a white line, and not be listed.

Some edits do more than you might expect:

- Scaling to a page of another shape and back again leaves the drawing smaller. Undo brings it back exactly.
- *Remove this key* removes every key that falls on its frame, even one that only a longer loop would show.
- *Remove point* changes every frame, even with *This frame* chosen.
- With *All frames*, a stretch pulls the same side of the shape on every frame. So shortening a wing takes its root off the bird on the frames where it points down.
- A click close to a polygon's last corner closes it, so a very short edge can finish it early. Undo then takes the whole shape.
- Freehand rounds a blunt corner, and bends the straight lines that meet there by several millimetres.
- On a phone, a scroll that starts on a slider can move it, and so change the frames or the strip width.

The screen and the files aren't quite the printed page:

- The print flaws are a simple model, and the four printers are guesses.
- Strips that are finer than the screen's pixels show a faint ripple until the preview is zoomed in.
- The preview has a pixel for each 0.1 mm, so ink that spreads part of the way across one tints all of it. From afar, a black ghost can then be out by about 12 levels of 255 with 0.5 mm strips, and 30 with 0.2 mm ones. It's still even, and the sharpness figure isn't affected.
- A viewer that smooths edges can show a pale line between strips, or between a shape and its reflection, and so can Print's small picture. There's no gap in the files.
- The files are in RGB, so a press will have to convert them.

## The code

    stet test --scripts   # needs Chromium, and Python 3 for the scripts in test/
    stet prove
    stet release          # writes the site to site/dist

Lengths in the code are in tenths of a millimetre, and frames are counted from 0. A module's tests are beside it, in a .tests file.

- **site/src/rules** has the plain functions, and every claim.
  - A drawing is a `project` of shapes on a `page`. Each has a `track` of keys, whose `pose` on a frame gives an `outline`. `grating` has the strips and slits.
  - `narrow` finds the flags and `bleed` finds what's short, both from the ink that `coverage` counts.
  - For the hatching, `scene` reads a frame's colours in rows, and `probe` looks between the rows. `patches` joins the thin stretches, `details` judges the patches, and `listing` says what to name.
  - For printing, `sheets` puts each sheet together from `pieces` and `guides`. `cuttings` fits the pieces to the `tiles` that a reflection needs. `paper` chooses the sheet, and `pdf` and `svg` write the files.
- **site/src/state** has the vars and what changes them. `editor` holds the drawing and its history. `checks` keeps the warnings up to date, and says which of them wait for a drag to end.
- **site/src/views** has the markup, with a style sheet beside each view that needs one. The warnings are in `too_thin`, `short_of_bleed`, `off_picture` and `thin_marks`.
- **test/** has scripts that drive the built page in Chromium, for what a page test can't do.

The tests share the drawings in rules/samples.tests and the steps in views/steps.tests. The spec functions, the tests' file readers and their slow models are kept apart from the code that they check, however alike they look.

The page uses Stet's look, icons, dialog, menus, tabs, toasts, tooltips, shortcuts, uploads, sortable, zoomable and undo. Three parts that might have fitted were left out:

- **data_table** isn't used for the timeline, whose rows are layers to drag into order, and not records to sort or search.
- **panes** isn't used, since both pictures have the page's shape, and the page scrolls and stacks on a phone.
- **zoomable** isn't used round the stage, where a drag has to draw and not pan. The preview does use it.
