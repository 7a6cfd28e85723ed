# Reviews

## 8 January 2027, of d15d1b0

One bug was found. Places are in mm from the page's top left corner. Unless it says otherwise, the page is 160 by 120, with 4 frames and 0.5 mm strips.

### What was tried

The page from `stet build`, in headless Chromium on four cores, driven by pointer and keys.

- 40 random drawings, at mixed sizes, strips, bleeds and ticks, against a separate model. All 977 flags and 166 short-of-the-bleed entries agreed. So did about 19,000 places in both the downloaded PDF and the picture's SVG, and every column of the overlay's SVG.
- Ten files that were cut short, empty, inconsistent or out of range. None replaced the drawing.
- Replacing a drawing and getting it back, opening a file twice, a reload, edits from two tabs in turn, a Yoruba title with markup in it, and drags that end off the stage. Nothing was lost.
- Four runs of 130 random steps. Nothing panicked, and undoing and redoing everything gave back the first and last drawings exactly.
- Drawings of up to 150 shapes, for speed.

Touch, other browsers and paper weren't tried.

### Bug: a row of thin shapes freezes the page for minutes

**Input.** A reed bed. On a page of 297 by 210, draw 58 green ovals, the first from (3, 60) to (6, 208) and each of the others 5 mm further right. None moves. Set Frames to 8, and then Strip width to 1.0 mm.

**Right answer.** The page answers each change in a second or two. These are allowed settings, and thin details are what the page is there to mark. The same reeds take under a second at 4 frames, and 150 scattered ovals of 12 by 30 mm take 2 seconds at 8.

**What it did.** The whole page stopped answering for this long:

| | 58 reeds | 30 reeds |
|-|-|-|
| One arrow key on a reed, at 4 frames | 0.9 s | 0.3 s |
| Frames to 8 | 69 s | 8 s |
| One arrow key | 68 s | 8 s |
| Strip width to 1.0 mm | 184 s | 19 s |
| Reloading the page | 123 s | 21 s |

The 30 reeds are on a page of 160 by 120, the first from (5, 40) to (8, 118), and were drawn with the Oval tool. At 1.0 mm, dragging one took 2 seconds for each move of the pointer, and 16 more on letting go. The 58 were opened from a file. The browser keeps the drawing, so a reload is no way out.

### For the owner to decide

Each was seen. Each follows a written rule, or could have been meant, so none is counted as a bug.

1. **A shape can leave a white line and not be listed as short of the bleed.** One spot of ink at the bleed's edge clears that whole side. Give the hornbill a bleed of 3, and drag Treetops' two bottom corners out to (-5, 125) and (165, 125). The list says "Nothing. Every shape at the page's edge goes on to the bleed's", and Print has no caution of it. But the left bleed tapers to nothing at 104 mm down, and the right one at 97. Should each place along the edge be judged?
2. **Shortening a wing on all frames takes it off the bird.** On the hornbill's frame 1, choose *All frames* and pull Near wing's top handle down 15 mm. There the tip comes in. On frames 3 and 4, where the wing points down, the tip stays and the root leaves the shoulder, by 13.5 mm on frame 3. Should the same end of the shape stay put on every frame?
3. **"Hide it on that frame" hides more than that frame.** Key a box at (-50, 40) to (-10, 60) on frame 1, and at (60, 40) to (100, 60) on frame 3. The list gives that advice for frame 1. Following it also takes the box off frame 2, where it was wholly on the picture. A shape stays hidden until its next key, which the timeline shows, but neither README.md nor the help says. Should Hide act on one frame, or should the advice say so?
4. **A short neck vanishes with no warning.** Draw one polygon whose two blocks, (10, 10) to (40, 20) and (10, 22.8) to (40, 40), are joined by a neck from 20 to 21.5 mm across. Nothing is flagged or hatched, and on frame 4 the blocks come apart. The rule that spares blunt tips spares it too. Should a thin part that joins two wide ones always be hatched?
5. **The side bleeds aren't the mirror image that the ticket asked for.** With a bleed of 3 and *Reflect the edges*, take a red box from (0, 20) to (10, 40) that shows only on frame 1. By the ticket, the bleed is red from -0.5 to 0. It's bare there, and red from -2 to -1.5, which keeps SPEC.md's order of strips. README.md gives this rule, and it still needs the owner's yes.

The limits that the owner has settled are as README.md says: a wholly covered shape, and a sliver 0.3 mm tall, got no warning.

### Small things

- After a bleed of 9 is refused, the field goes back to its saved value, but the message stays, even through an Undo.
- Delete removes the picked shape while the *New* menu is open. Undo is there for it.

## 8 January 2027, second review, of 418bf81

Two small bugs were found, and neither loses saved work. The code is the same as above, so the freeze is still open, and so are those five questions. Places and settings are given as above.

### What was tried

The page from `stet build`, in headless Chromium, where the first review didn't look. Touch, dark mode and high contrast were Chromium's emulations.

- Drawing by finger or mouse in six windows from 320 to 1440 pixels wide, on pages from 80 by 300 to 300 by 80. Every box landed where it was drawn. A second finger, a cancelled touch and reordering by finger all behaved.
- 2,880 random steps, with keys pressed in the middle of drags and changes to the number of frames. Nothing panicked. At 32 stops, the preview's pixels, lists, hatching and fields were the same after a reload, and about 34,000 points of keyed and in-between poses agreed with a separate model.
- The hatching on 40 random drawings of curved, turned shapes, against a separate raster. All 31 separate patches that were narrower than a repeat and at least 0.6 mm tall were hatched, and no wide stretch was.
- Storage that's full, blocked or cut short, and going Back to the page after another tab's edit. Each failure was announced, and Back showed the other tab's edit.
- Keys while Print or the help is open, deleting a row that's being reordered, odd titles as file names, typing with dead keys, and a file with a byte order mark.
- Speed with six hornbills, zigzag grass and a stroke of 900 points, at 8 frames. No change took more than 1.2 s.

A real touch screen, a pen, other browsers and paper weren't tried.

### Bug 1: in high contrast, the paper is black and the keys and inks can't be seen

**Input.** Open the hornbill with `forced-colors: active` and a dark scheme, which is what a dark contrast theme in Windows gives.

**Right answer.** The stage is white, as it is in dark mode, since it stands for the paper. Each ink shows its colour, and the timeline shows where the keys are.

**What it did.** The stage's paper is black, so the black body and far wing can barely be seen, and the white eye looks like ink. The eight inks that aren't chosen are identical empty rings. The timeline and its legend have no key or in-between marks at all. The thumbnails and the preview are right.

### Bug 2: after a drag whose release is missed, the next drag panics or moves the wrong point

**Input.** On a blank page, draw a box from (40, 40) to (100, 90), and pick Reshape. Drag the small dot at (40, 65) to (30, 65). Press the right button too, and let neither release reach the page, as can happen when the browser's menu opens. Move the mouse a little, and drag the new point. Headless Chromium has no such menu, so the releases were left out by hand. With both delivered, all is well.

**Right answer.** The first drag is over once no button is down, and the second moves the point that she took hold of.

**What it did.** The point followed the mouse with no button down. The second drag panicked with "index out of range", and the page said "Something went wrong". With the top edge's dot, dragged from (70, 40) to (70, 25), there's no panic. There the new point vanished, and the top right corner, which she hadn't touched, was moved to (92.7, 32.7) and saved.

### For the owner to decide

Each was seen. Each follows a written rule, or could have been meant, so none is counted as a bug. The numbers go on from the first review's.

6. **A background that's drawn from the page's corner prints with a white line, and nothing warns of it.** A drag can't begin outside the stage, and nothing snaps to the edge. With no bleed, a box dragged from a pixel or two inside the top left corner to well past the bottom right began at (0.2, 0.4). Add a bleed of 3. The left and top bleeds are bare, but the list says "Nothing. Every shape at the page's edge goes on to the bleed's". Tick *Reflect the edges*, and the file has white lines 0.4 and 0.8 mm wide, right where the knife goes. On the stage the trim line lies over them, and Print has no caution. Should a shape that's within a millimetre of the edge be listed, or snap to it?
7. **On a phone, scrolling can change the strips.** In a window 390 pixels wide, swipe up from near the right end of the Strip width slider. The page scrolls, and the strips go from 0.5 to 1.3 mm, which is kept. The same swipe on Frames made it 7. A plain slider in Chromium does this too, but these two span the screen and change both printed sheets. Should a scroll leave them alone?
8. **A polygon closes by itself at a short edge, and Undo then loses all its corners.** On a page of 297 by 210, in a window 1440 pixels wide, click (100, 50), (200, 50), (200, 120), (153, 120), (153, 170) and (150, 170), for a body and a leg 3 mm wide. The last click counts as a second click on the corner before it, and finishes the shape with five corners. On a phone, a leg 6 mm wide does it on the default page. The hint says only to click the first corner again. Should it take a real double click, or should Undo reopen the polygon?
9. ***Remove point* changes every frame, even with *This frame* chosen.** On the hornbill's frame 1, remove Near wing's tip, at (56, 12). The wing loses 5 to 9 mm on all four frames. Keys must have the same number of points, but nothing on the page says so. Should the button say that it's for all frames?
10. ***Remove this key* can take a key that she can't see.** Set the hornbill to 2 frames, remove Near wing's key on frame 2, and go back to 4. The keys of both frames 2 and 3 are gone, and on frame 3 the wing is a sliver 2.5 mm tall. README.md gives this limit, but the page doesn't. Should it remove only the key that's showing?
11. **Freehand bends straight lines that meet at a blunt corner.** Trace a house through (40, 110), (40, 50), (80, 15), (120, 50) and (120, 110), and back. It comes out as a pointed dome, with each wall bulging by 3.3 mm. A hill as wide as the page strayed 6.7 mm from the stroke. Should long straight strokes stay straight?

### Small things

- A finger's tap that slips by 4 pixels counts as a drag. On a phone, that moved the Sun by 1.7 mm and keyed it, so it wobbles through the loop.
