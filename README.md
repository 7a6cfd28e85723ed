# Moving Picture Book Pages

An editor for a picture that moves on paper. It cuts a short keyframed loop into thin strips, which take turns across one printed picture. Slide a striped sheet over that, and the hornbill flaps.

It's a web page with no server, written in Stet. Stet's pages are experimental, and this one has been tried only in Chromium.

    stet run --watch    # serves it, and prints the address
    stet test           # needs Chromium
    stet prove
    stet release        # writes the site to site/dist

## Using it

1. **Draw** ovals, boxes, polygons or freehand shapes, or start from the hornbill.
2. **Keyframe.** Pick a frame, and move, turn, stretch or reshape a shape there. The frames between its keys are filled in. With *All frames*, a change applies to the whole loop.
3. **Watch it on paper.** The playhead slides the overlay across the strips. Add spreading ink, or a crooked or missized overlay, to see the ghosts that they cause.
4. **Mend what's pink.** A shape that could vanish is ringed, and thin parts of wider shapes are hatched. The hornbill's loose feather is too thin on purpose.
5. **Print** the picture on paper and the overlay on clear film, at actual size. They come as one A4 PDF or two SVG files, with crosses to line up and a ruler to check.

The browser keeps the drawing, and *Save* and *Open* move it as a file. The **?** button lists the keys.

## The rules that it keeps

A *repeat* is one strip from every frame. These are **proved** for every setting: 2 to 8 frames, and strips of 0.2 to 1.5 mm.

- **Every strip belongs to exactly one frame, in a strictly repeating order.** The strips fill the picture with no gap or overlap, and only the last can be cut short.
- **The overlay's spacing matches the frame count and strip width.** A slit is one strip wide, and a bar covers the rest of the repeat. Slid to a frame, the overlay shows all of that frame's strips and none of any other's.
- **A shape narrower than one repeat is flagged on the frames where it could vanish.** Of the outlines on a frame, just those that are narrower than a repeat are flagged. Every other one reaches across some of that frame's strips.

The proofs are in [grating.stet](site/src/rules/grating.stet) and [narrow.stet](site/src/rules/narrow.stet), and are about the lists of strips, bars and flags. All that comes before and after those is **only tested**:

- working out each frame's outlines from the keys;
- drawing those lists on the screen, and writing them to the SVG and PDF files;
- a flag's width in millimetres, and its "not printed";
- the hatching, the print flaws and the sharpness figure;
- the tools, undo and saving.

Nothing has been tried on real paper. The flaws are a simple model, and the four printers are guesses. The files are in RGB, so a press will have to convert them.

## What it decides where the brief is silent

- The picture is 160 by 120 mm, and the overlay slides sideways. So only width makes a shape thin.
- A shape's width runs from its leftmost point to its rightmost, leaving out what's past the picture's sides. A narrow one is flagged even if it happens to lie on a strip, or is behind another shape. It isn't flagged on frames where it's hidden.
- Hatching goes by the colours that show, in rows 0.4 mm apart. It leaves out thin tips under 4 mm tall, since every curve has those.
- When the number of frames changes, each key moves to the nearest frame. Changing it back brings them all back, unless a frame that they shared was edited meanwhile.
- Between keys a shape turns the short way, so a full spin needs three keys.

## The code

site/src/rules has the plain functions, site/src/state has the vars and what changes them, and site/src/views has the markup.

It uses Stet's look, icons, dialog, menus, tabs, toasts, tooltips, shortcuts, uploads, sortable, zoomable and undo. Three parts that might have fitted were left out:

- **data_table**, for the timeline, whose rows are layers to drag into order, and not records to sort or search.
- **panes**, since both pictures have a fixed shape, and the page scrolls and stacks on a phone.
- **zoomable** round the stage, where a drag has to draw and not pan. The preview does use it.
