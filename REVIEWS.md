# Reviews

## 2027-01-09, at 050c1fc

I played the built page in Chromium, by mouse, keys and emulated touch, on screens from 320 to 1,920 px wide. I tried M and then Hint on every pane, with each patron's scheme, in the fresh and the finished windows. I also tried keys behind each dialog, two tabs, the Back button, full storage, a damaged save, killing the browser, and hints with every ring on one sheet (0.5 s at most).

In 2,700 random gestures in the cathedral, nothing panicked, and a separate model of the shapes found no gap under 11.99 mm. Every move by M went to the wanted sheet and was undone exactly. I found no fault in a proved rule. No real phone or tablet was tried.

### Bugs, worst first

1. **After "No room there", a hint doesn't name what's in the way, and seems to do nothing.**
   - Input: in a fresh abbey (batch 1), choose Garden and select C1. Press "Move to ruby", which finds no room. Press Hint.
   - Right answer: "A3 is in the way of C1 on the ruby sheet. Move it aside, and ask again for C1." Rule 9 says that a hint names those templates, and README.md that the line under the bench lists them.
   - What it did: nothing on the page changed, however often Hint was pressed. The line still said "No room there", and the outline stayed on A1, which isn't the template to move. The right words appeared only after N and then P. With one of the patron's schemes, this happens to 4 panes of a fresh abbey and 6 of a fresh cathedral. When the hint does chalk a place, as for the cathedral's B2 with Garden, the line says "No room there" beside "Put it there".
2. **Enter on the Cancel button makes the trade.**
   - Input: in a fresh abbey, click Trade, press N, go back to "Cancel" with Shift+Tab, and press Enter.
   - Right answer: the trade is called off, and nothing moves. That's what the focused button says, and what Space on it does.
   - What it did: A1 and A2 changed places, and that was saved. Enter on "Move to honey" does the same: with Garden and a trade from A3 stepped on to A4, it traded them and left A3 on ruby. The ticket says that using that button calls off a trade. One Undo mends either.
3. **On an upright tablet, Hint jumps from under the finger, and the second tap turns the template.**
   - Input: on a touch screen of 768 by 1024, 820 by 1180 or 1024 by 1366, open a fresh abbey. Tap the middle of Hint, wait a second, and tap the same spot.
   - Right answer: the second tap is on "Put it there", and A1 goes to the chalk, as it does at 375 by 812.
   - What it did: the buttons wrapped onto two rows, and this one moved 106 px to the right. The tap landed on "Turn counterclockwise", and A1 stayed on ruby, turned from 270 to 265.

### For the owner to decide

I saw each of these. They may be as intended, but could hurt a player.

- **A tab can stop saving for good.** With storage full, make a move in one tab, and let another tab save. The first then saves nothing more, even once there's room, and doesn't show the other's work. Stet's storage does this so as not to erase that work. The page says that it couldn't save, and asks before you leave, but offers no way to keep the moves. Once that notice is dismissed, later failed saves don't bring it back.
- **A damaged save is lost without a word** (in Limits). With one template on top of another, the finished cathedral opened in its rows, and one press of E wrote over all 37 places.
- **An arrow key can change the window and lose Undo.** Click Cathedral, press E, and press Right to slide the template. The tab still has the focus, so the chapel opens. Back in the cathedral, there's nothing to undo. New glass also drops work that's only in Redo, without asking (in Limits).
- **"Move to honey" is below the screen on a short upright phone,** as are all the buttons at 375 by 667 and 360 by 640. The page has to be scrolled, and not by the bench. The ticket asks that it be in reach, and Limits mentions only a phone that's held sideways.
- **"Move to honey" often finds no room in a fresh window** (in Limits). With Garden, the cathedral's even-numbered B and C panes are all stopped. This is also the usual way to meet bug 1.
- **The advice may ask for a turn that there's no room for.** In a fresh cathedral, A7 says "Turn it about 75° counterclockwise". By keys it stops partway with "No room there", and is still told to turn. Of 2,081 advised turns, mostly on scattered benches, 128 were refused, and 15 more left the streaks no better.
- **A hint for a named template wipes the list of names.** In a fresh abbey with Ember, B1's hint names A2. Select A2 and press Hint, and the line about B1 is gone for good, though A2 hasn't moved. README.md says that names stay until they've been moved clear.
