# Reviews

Each is of the commit that it names. The first one's bugs 1 to 3 have been fixed since, and so have
the second's bug 2, the double click, and the speck that came back at each paste. README.md has the
rest among its limits.

## 2027-01-09, of commit 2379a39

Each case was seen in Chromium, and begins with nothing saved: the usual tolerances, an allowance of
2 mm and a wall 6 m wide. "Ticked" means the paste dialog's box, Mend all within 2 mm.

### What I tried

- Pasting twice, the same contour twice, replacing work and undoing that, two tabs, full storage,
  cursors across the start in both directions, and 300 random steps.
- Outlines that are tiny, huge or have no area, odd SVG, and files that are cut short or not UTF-8.
  Nothing panicked.
- 40,000 mended pastes of the wordmarks' contours with specks added. None broke the allowance, gave a
  wrong count of what's left, or flagged other joints when reversed. Pasting each again with one or
  two calls made found bug 3, in 15 of them.
- Twelve outlines of 1,600 to 2,000 points. Ten took about a second or less for each step. The other
  two, of contours that nearly coincide, took 3 to 4 s for a paste or a call.

### Bugs, worst first

**1. A mend of 1 mm can erase a whole letter, or fill in its hole, on the page and in the download.**

- Paste site/src/samples/sondel.txt twice over in one text, as an export with a fill and a stroke
  gives it. It shows correctly. Press Mend it on joint 3, where the panel says only "Moves 10.5 mm."
  The S loses its ink, in the drawing and in the download.
- Paste `M0 0 H600 h0.1 V400 H0 Z M0 0 V400 H600.1 V0 H600 Z`, which is a box and its reversed copy.
  Mend all says "None of the 4 accidents would be left. The furthest that anything would move is
  1 mm." Afterward the page says "Nothing to check", and the download is blank: drawn at 600 by 400,
  it has 0 pixels of ink, where it had 217,728. A ticked paste does the same.
- Paste `M0 0 H600 h0.1 V400 H0 Z M600.1 200 L300 100 V300 Z`, a box with a hole that touches its
  edge. Unticked, the hole shows. Ticked, the dialog gives a move of 1 mm, and the hole is solid.

The right answer is the same ink, give or take the mend's size, or else a warning or no mend.
README.md says that an exact copy counts once, that touching counts as inside, and that Mend all
cleans up "whatever is too small to see". The rule for ink does hold of each mended outline, but
she pasted no piece that lay inside another, and the mend changed meters of the sign.

**2. An SVG that's cut short loses its last path, with no warning.**

Paste `<svg><path d="M0 0H600V400H0Z"/><path d="M700 0H900V400H7`, or open a file that's cut like
that. It should be refused, or the dialog should say that a path was left out, as it does for other
shapes and for bare path data that stops within a command. The dialog says only "Found 4 curves in
1 closed and 0 open contours." The second shape isn't checked, and isn't in the download.

**3. Pasting the same text again can lose a call, and move the joint that had it.**

Ticked, paste `M0 0 H10 H10.05 L110 1.4 L600 12.1`, which leaves "Kink of 0.8°" at joint 2. Call
joint 2 Corner and joint 4 Smooth. Paste the same text again, with no setting changed.

Both calls should stay, and joint 2 should still be at 10, 0. SPEC.md says that the override always
wins, and README.md that Mend all never moves a joint that has her call. That's also what happens
if only joint 2 is called. Instead joint 2 is moved to 9.999109, 0.127261 and made smooth, and its
call is gone. The dialog doesn't mention the call.

**4. Mending can leave a contour open by a tiny gap, and report nothing to check.**

Ticked, paste `M0 0 H0.1 H600 V400 H0 V0.2 V0.1`, a box that stops 1 mm short of its start, with a
speck at each end. It should end closed, or with something to check there, since README.md says "A
tiny gap doesn't hide a joint". It ends open by 2 mm between sides of 6 m and 4 m, with "Nothing to
check", and downloads as an unfilled line. Edit the points and Unroll it, with nothing changed, then
closes it and finds two stray points.

### For the owner to decide

These follow README.md's rules or limits, or fall where it's silent, but could hurt a user.

A real fault that isn't listed:

- A curve that's too small to see hides a kink. `M0 0 H300 a1 1 0 0 1 0.1 0.005 L600 30` turns 5.7°
  within 1 mm, and gives "Nothing to check". README.md's limits don't have this one.
- So does a far handle, in `M0 0 H100 C100 0 101 0 300 90`, and so does an `M` between two curves
  that meet, in `M0 0 H300 M300 0 L600 20`. The cusp in `M0 0 C600 400 0 400 600 0` isn't listed.
- A flat spot 375 mm long between two quarter circles is found when each has 27 curves, and missed
  when each has 30.
- A corner that's 10% too wide isn't listed while a speck lies across its end. The speck is.
- Call the 0.6° kink of `M0 0 H300 L600 3.2` Smooth, and paste it with the 3.2 raised by 0.5 at a
  time. At 10.7 it's a kink of 2°, and still has the call.

Calls and saved work:

- Ticked, paste `M0 0 H600 V0.1 V400 H0 Z`, call joint 2 Corner and paste it again. The speck comes
  back, and will at each paste.
- In the ticket's case 4, call joint 2 Corner, raise the allowance to 5 and paste again. The joint is
  mended and the call is lost, as in bug 3, though here she changed a setting.
- Reverse direction, Edit the points and Unroll it, with nothing typed, saves the outline reversed.
  Sondel's joint 3 becomes joint 17. README.md says that the direction isn't saved.
- A second paste replaces the first with its calls. Undo can't bring it back after a reload, or once
  another tab has so much as opened a different wordmark.

Reading and grouping:

- An SVG file in UTF-16, or in Latin-1 with an é in its title, gets "That file isn't text, or is
  over 2 MB."
- A path that can't be seen, by `opacity="0"` or by `fill="none"` with no stroke, is read as part of
  the logo. A frame like that sets the wall's scale, and by the rule for ink makes the letters holes.
- Radii of 20, 22, 25, 28, 32, 36 and 40 share a group, so the last is called "43% too wide".
- With Sondel 22 times, in pairs 0.0001 apart, the ticked dialog took 2.9 s to follow a key. The
  ticket asks for about two seconds.

## 2027-01-09, a second review, of commit a907604

The code is the same as above, and this looks where that review didn't. Each case was seen in
Chromium, on the released build, and begins with nothing saved. An SVG's content is given without
its `<svg xmlns="http://www.w3.org/2000/svg" viewBox="0 0 900 400">`, and BOX stands for
`<path d="M0 0H600V400H0Z"/>`.

### What I tried

- About 50 odd SVGs and texts, with a dozen compared to Chromium's own drawing of the file. That
  found bugs 1 and 2.
- Two words in each of eight real fonts. Their counts of joints and findings were the same when
  pasted backward, started elsewhere, mirrored, turned, shrunk, moved far off, or downloaded and
  pasted back. Their downloads had the font's ink to 0.2%, before Mend all and after it.
- Cursors on 68 pairs of the wordmarks' joints, in both directions, which all agreed. Then across
  whiskers and after mends, which found bug 3.
- 2,600 random presses of Mend it, the calls and other keys on 130 outlines full of specks, with all
  of it undone and redone. Nothing panicked or was lost.
- Six files of nearly 2 MB, which were each read or refused within 2.5 s. Files with a byte order
  mark, mistyped widths and allowances, keys in an open menu, touch on a phone, dark mode, forced
  colors and large text were fine too.

### Bugs, worst first

**1. A path that CSS moves by `translate`, `scale` or `rotate` is put in the wrong place, with no
warning.**

Paste an SVG of `BOX<path style="translate: 700px" d="M100 100H200V300H100Z"/>`, which a browser
draws as two solid shapes side by side.

README.md says that the page tells her how many paths may be out of place because CSS moves them,
and it does for `transform: translate(700px)`. Here the dialog says only "Found 8 curves in 2 closed
and 0 open contours." The second shape becomes a hole in the first, and is one in the download.
`scale: 4 1` and `rotate: -20deg` get no warning either, and nor do those two in a rule for a class.

**2. A hidden layer can be read as part of the logo, and a visible path left out, with no warning.**

- Paste an SVG of `BOX<g style="&st0;"><path d="M100 100H200V300H100Z"/></g>`, with
  `<!DOCTYPE svg [<!ENTITY st0 "display:none;">]>` before it. A browser draws a solid box, and
  README.md says that paths that `display` hides are skipped. The page reads the hidden path, and it
  cuts a hole of 1 m by 2 m in the download.
- Paste an SVG of
  `<style media="print">.a{display:none}</style>BOX<path class="a" d="M700 0H900V400H700Z"/>`. A
  browser draws both shapes, and README.md says that a rule inside `@media` isn't followed. The page
  finds one contour, so the second shape isn't checked, and isn't in the download.

**3. The cursors' turn is wrong by 180° or 360° across a whisker.**

Paste `M0 0 H300 h0.1 h-0.1 H600 V400 H0 Z`, a box with a speck that runs out and back along its top
edge. Drag on the graph from 1 m to 5 m, which is all on that straight edge.

It should read "no net turn", and reversing should only swap left and right. It reads "4 m along ·
4 m apart · turns 360.0° left", in both directions. Press Mend it once on joint 2, which leaves the
edge exactly straight, and it reads "turns 180.0° left", in both directions. With `v-20 v20` in place
of the speck, it reads "turns 360.0° left" one way and "no net turn" the other.

### For the owner to decide

These follow README.md's rules or limits, or fall where it's silent, but could hurt a user.

Mending:

- A double click on Mend it can make a second mend that she never saw offered. On
  `M0 0 H300 h0.1 L600 40 V400 H0 Z` the panel says "Moves 1 mm", and a double click moves joint 2 by
  200 mm and leaves it Smooth. Holding M down does the same.
- Mend all erases a hairline that's thinner than the allowance. The rule of 6 m by 1.5 mm in
  `M0 0 H600 V0.15 H0 Z M0 50 H100 V400 H0 Z` ends with no ink, though its ends are then listed as
  hairpins.
- A mend slides the cursors off their joints. On `M0 0 H600 h0.1 V400 H0 Z`, cursors on joints 4 and
  5 read "no net turn", and after Mend all, "turns 90.0° right".

A real fault that gives "Nothing to check":

- A step of 10 mm in a straight edge, `M0 0 H300 v1 H600 V400 H0 Z`, counts as two intended corners.
- A smooth bump 20 mm high isn't listed, in `M0 0 H280 c10 0 10 -2 20 -2 s10 2 20 2 H600 V400 H0 Z`.
- Adding a point hides a curvature jump, though the shape is the same.
  `M0 0 A400 400 0 0 1 200 53.589838 A100 100 0 0 1 236.60254 190.192379` has one, and has none once
  its second arc is split at 236.60254, 90.192379.
- Two rounded corners with no side between them aren't compared, as at the end of a stem:
  `M0 20 a20 20 0 0 1 20 -20 a22 22 0 0 1 22 22 V400 H0 Z`. With `h30` between them, the second is
  "10% too wide".
- A row that's written backward isn't joined to its neighbor. The rows `0,0 300,0` and
  `600,20 300,0` meet at a kink of 3.8°, and are read as two open contours.

A download that differs from what a browser draws for the file, with no warning:

- A filled path with no `Z` loses its ink, and its hole turns solid, as in
  `<path d="M0 0H600V400H0 M100 100V300H200V100Z"/>`. The dialog does count it as open.
- A hole that pokes out of its shape by 0.1 mm is filled in, as in
  `<path fill-rule="evenodd" d="M0 0H600V400H0Z M100 100V300H600.01V100Z"/>`. README.md gives only the
  opposite case as the rule's limit.
- Every child of a `<switch>` is read, so a fallback can cut a hole in the logo.
- A stretch by the outer `<svg>`'s `preserveAspectRatio="none"` is ignored.

Reading:

- An SVG whose tags have a prefix, as `<svg:path>` does, gets "This SVG has no paths".
- Rows with decimal commas, such as `0,5;0,5;600,5;0,5`, or with x, y and z, are read as other curves
  and aren't refused.
