# Reviews

## 8 January 2027, of d15d1b0

One bug was found. Places are in mm from the page's top left corner. Unless it says otherwise, the page is 160 by 120, with 4 frames and 0.5 mm strips.

### What was tried

The page from `stet build`, in headless Chromium on four cores, driven by pointer and keys.

- 40 random drawings, at mixed sizes, strips, bleeds and ticks, against a separate model. All 977 flags and 166 short-of-the-bleed entries agreed. So did about 19,000 places in both the downloaded PDF and the picture's SVG, and every column of the overlay's SVG.
- Ten files that were cut short, empty, inconsistent or out of range. None replaced the drawing.
- Replacing a drawing and getting it back, opening a file twice, a reload, edits from two tabs in turn, a Yoruba title with markup in it, and drags that end off the stage. Nothing was lost.
- Four runs of 130 random steps. Nothing panicked, and undoing and redoing everything gave back the first and last drawings exactly.
- Drawings of up to 150 shapes, for speed.

Touch, other browsers and paper weren't tried.

### Bug: a row of thin shapes freezes the page for minutes

**Input.** A reed bed. On a page of 297 by 210, draw 58 green ovals, the first from (3, 60) to (6, 208) and each of the others 5 mm further right. None moves. Set Frames to 8, and then Strip width to 1.0 mm.

**Right answer.** The page answers each change in a second or two. These are allowed settings, and thin details are what the page is there to mark. The same reeds take under a second at 4 frames, and 150 scattered ovals of 12 by 30 mm take 2 seconds at 8.

**What it did.** The whole page stopped answering for this long:

| | 58 reeds | 30 reeds |
|-|-|-|
| One arrow key on a reed, at 4 frames | 0.9 s | 0.3 s |
| Frames to 8 | 69 s | 8 s |
| One arrow key | 68 s | 8 s |
| Strip width to 1.0 mm | 184 s | 19 s |
| Reloading the page | 123 s | 21 s |

The 30 reeds are on a page of 160 by 120, the first from (5, 40) to (8, 118), and were drawn with the Oval tool. At 1.0 mm, dragging one took 2 seconds for each move of the pointer, and 16 more on letting go. The 58 were opened from a file. The browser keeps the drawing, so a reload is no way out.

### For the owner to decide

Each was seen. Each follows a written rule, or could have been meant, so none is counted as a bug.

1. **A shape can leave a white line and not be listed as short of the bleed.** One spot of ink at the bleed's edge clears that whole side. Give the hornbill a bleed of 3, and drag Treetops' two bottom corners out to (-5, 125) and (165, 125). The list says "Nothing. Every shape at the page's edge goes on to the bleed's", and Print has no caution of it. But the left bleed tapers to nothing at 104 mm down, and the right one at 97. Should each place along the edge be judged?
2. **Shortening a wing on all frames takes it off the bird.** On the hornbill's frame 1, choose *All frames* and pull Near wing's top handle down 15 mm. There the tip comes in. On frames 3 and 4, where the wing points down, the tip stays and the root leaves the shoulder, by 13.5 mm on frame 3. Should the same end of the shape stay put on every frame?
3. **"Hide it on that frame" hides more than that frame.** Key a box at (-50, 40) to (-10, 60) on frame 1, and at (60, 40) to (100, 60) on frame 3. The list gives that advice for frame 1. Following it also takes the box off frame 2, where it was wholly on the picture. A shape stays hidden until its next key, which the timeline shows, but neither README.md nor the help says. Should Hide act on one frame, or should the advice say so?
4. **A short neck vanishes with no warning.** Draw one polygon whose two blocks, (10, 10) to (40, 20) and (10, 22.8) to (40, 40), are joined by a neck from 20 to 21.5 mm across. Nothing is flagged or hatched, and on frame 4 the blocks come apart. The rule that spares blunt tips spares it too. Should a thin part that joins two wide ones always be hatched?
5. **The side bleeds aren't the mirror image that the ticket asked for.** With a bleed of 3 and *Reflect the edges*, take a red box from (0, 20) to (10, 40) that shows only on frame 1. By the ticket, the bleed is red from -0.5 to 0. It's bare there, and red from -2 to -1.5, which keeps SPEC.md's order of strips. README.md gives this rule, and it still needs the owner's yes.

The limits that the owner has settled are as README.md says: a wholly covered shape, and a sliver 0.3 mm tall, got no warning.

### Small things

- After a bleed of 9 is refused, the field goes back to its saved value, but the message stays, even through an Undo.
- Delete removes the picked shape while the *New* menu is open. Undo is there for it.
