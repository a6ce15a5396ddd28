# Reviews

## 2027-01-09, at 050c1fc

I played the built page in Chromium, by mouse, keys and emulated touch, on screens from 320 to 1,920 px wide. I tried M and then Hint on every pane, with each patron's scheme, in the fresh and the finished windows. I also tried keys behind each dialog, two tabs, the Back button, full storage, a damaged save, killing the browser, and hints with every ring on one sheet (0.5 s at most).

In 2,700 random gestures in the cathedral, nothing panicked, and a separate model of the shapes found no gap under 11.99 mm. Every move by M went to the wanted sheet and was undone exactly. I found no fault in a proved rule. No real phone or tablet was tried.

### Bugs, worst first

1. **After "No room there", a hint doesn't name what's in the way, and seems to do nothing.**
   - Input: in a fresh abbey (batch 1), choose Garden and select C1. Press "Move to ruby", which finds no room. Press Hint.
   - Right answer: "A3 is in the way of C1 on the ruby sheet. Move it aside, and ask again for C1." Rule 9 says that a hint names those templates, and README.md that the line under the bench lists them.
   - What it did: nothing on the page changed, however often Hint was pressed. The line still said "No room there", and the outline stayed on A1, which isn't the template to move. The right words appeared only after N and then P. With one of the patron's schemes, this happens to 4 panes of a fresh abbey and 6 of a fresh cathedral. When the hint does chalk a place, as for the cathedral's B2 with Garden, the line says "No room there" beside "Put it there".
2. **Enter on the Cancel button makes the trade.**
   - Input: in a fresh abbey, click Trade, press N, go back to "Cancel" with Shift+Tab, and press Enter.
   - Right answer: the trade is called off, and nothing moves. That's what the focused button says, and what Space on it does.
   - What it did: A1 and A2 changed places, and that was saved. Enter on "Move to honey" does the same: with Garden and a trade from A3 stepped on to A4, it traded them and left A3 on ruby. The ticket says that using that button calls off a trade. One Undo mends either.
3. **On an upright tablet, Hint jumps from under the finger, and the second tap turns the template.**
   - Input: on a touch screen of 768 by 1024, 820 by 1180 or 1024 by 1366, open a fresh abbey. Tap the middle of Hint, wait a second, and tap the same spot.
   - Right answer: the second tap is on "Put it there", and A1 goes to the chalk, as it does at 375 by 812.
   - What it did: the buttons wrapped onto two rows, and this one moved 106 px to the right. The tap landed on "Turn counterclockwise", and A1 stayed on ruby, turned from 270 to 265.

### For the owner to decide

I saw each of these. They may be as intended, but could hurt a player.

- **A tab can stop saving for good.** With storage full, make a move in one tab, and let another tab save. The first then saves nothing more, even once there's room, and doesn't show the other's work. Stet's storage does this so as not to erase that work. The page says that it couldn't save, and asks before you leave, but offers no way to keep the moves. Once that notice is dismissed, later failed saves don't bring it back.
- **A damaged save is lost without a word** (in Limits). With one template on top of another, the finished cathedral opened in its rows, and one press of E wrote over all 37 places.
- **An arrow key can change the window and lose Undo.** Click Cathedral, press E, and press Right to slide the template. The tab still has the focus, so the chapel opens. Back in the cathedral, there's nothing to undo. New glass also drops work that's only in Redo, without asking (in Limits).
- **"Move to honey" is below the screen on a short upright phone,** as are all the buttons at 375 by 667 and 360 by 640. The page has to be scrolled, and not by the bench. The ticket asks that it be in reach, and Limits mentions only a phone that's held sideways.
- **"Move to honey" often finds no room in a fresh window** (in Limits). With Garden, the cathedral's even-numbered B and C panes are all stopped. This is also the usual way to meet bug 1.
- **The advice may ask for a turn that there's no room for.** In a fresh cathedral, A7 says "Turn it about 75° counterclockwise". By keys it stops partway with "No room there", and is still told to turn. Of 2,081 advised turns, mostly on scattered benches, 128 were refused, and 15 more left the streaks no better.
- **A hint for a named template wipes the list of names.** In a fresh abbey with Ember, B1's hint names A2. Select A2 and press Hint, and the line about B1 is gone for good, though A2 hasn't moved. README.md says that names stay until they've been moved clear.

## 2027-01-09, second review, at 1022559

I looked where the first review didn't. In Chromium, I tried the sunset on screens from 320 to 3,440 px wide, with its slider and Save picture, and tried other mouse buttons, a second finger, double clicks, Caps Lock and high contrast. I also tried a failing GPU, no WebAssembly, a missing worker, going offline, storage that's denied or cleared, and a frozen tab. None of that lost saved work. No real phone was tried.

In tests that aren't committed, I followed 26,292 pieces of advice to swap ends, and played all 108 patron's games by Next to fix and Hint, moving each named template only just clear. All 108 finished, as did the 36 games with "Any color". With the hints' plan forgotten before every hint, as a reload does, 107 finished. The cathedral with Ember and batch 3 still had 18 panes to fix after 250 hints, but no player would reload that often.

The first review's three bugs haven't been fixed, and aren't repeated here.

### Bugs, worst first

1. **After the browser's GPU process restarts, all the glass is gone, and stays gone.**
   - Input: open a fresh abbey in Chromium with GPU canvases, and end the GPU process. A driver reset does this to a player. I ran Chromium with `--enable-gpu --use-gl=angle --use-angle=swiftshader --enable-unsafe-swiftshader --ignore-gpu-blocklist --enable-gpu-rasterization`, and sent the DevTools command `Browser.crashGpuProcess`. Wait, press E, choose Chapel, and open the sunset.
   - Right answer: the sheets and the window are drawn again, since the browser gives the canvases back and fires `contextrestored`. By rule 3, a pane shows the glass that its template covers.
   - What it did: the bench and the window went blank, with no message. The next key brought back the templates, but on four empty sheets, and the panes had no glass. The chapel had none either, and its sunset showed a dark, empty window. The panel went on marking the glass that couldn't be seen. A reload mended it, and kept the moves.
2. **"Swap its ends" can go on for ever.**
   - Input: in a fresh chapel (batch 1), drag B3 to (962, 1025) on moss, and press E 18 times, to turn 0. The advice is "Its paler end faces the rim. Swap its ends." Press F, and again.
   - Right answer: once the ends are swapped, the pane passes or the advice is something else, such as to find deeper glass. Both ends can't be the paler one. README.md says that swapping is tested to help, and survey.tests that following the advice comes to an end "wherever a template lies".
   - What it did: at turns 0 and 180 alike, it said "Shade 55, wanted 48, rim 1 paler", and to swap the ends. It's rare: 38 of the 26,292 swaps led to the same advice. Another is B1 at (986, 991), turn 243, in the chapel with batch 3.
3. **During a trade, letting go of any mouse button over the window makes the trade.**
   - Input: in a fresh abbey, press T, and right-click or middle-click A3 in the window. Or press T, press the left button on the panel's advice, and let it go over A3.
   - Right answer: nothing moves, since none of those picks a pane. A right-click on A3's template on the bench is ignored.
   - What it did: A1 went from (790, 172) to (1104, 172), A3 took its place, and that was saved.

### For the owner to decide

I saw each of these. They may be as intended, but could hurt a player.

- **A click to select a template can spoil its pane.** A slip of one pixel counts as a drag, and is saved. In the finished cathedral at 1440 by 900, such a click on A7's label moved it from (1156, 264) to (1158, 266), and the count fell to 36 of 37.
- **Scrolling by the wheel turns a template that passes under the pointer.** In the finished cathedral at 800 by 700, the page has to be scrolled to reach the buttons. With the pointer resting above the bench at (318, 250), five separate notches scrolled it 120 px and turned B2 from 204 to 228, where it fails.
- **Without WebAssembly, the page is wholly blank,** with no message. Browsers' strictest security settings turn it off, as does Chromium's `--js-flags=--jitless`. README.md doesn't say that it's needed.
- **Letter keys do nothing on a Russian keyboard layout.** The E key didn't turn the template, though Ctrl+Z worked. Turning by a degree and sliding by a millimeter have no buttons.
- **In high contrast (forced colors), "Find glass like this:" is followed by nothing.** The sample colors, the scale of shades and the gauges' needles all vanish. The figures remain.
