# Reviews

## 2027-01-09, at a20e6e2

### What was tried

All of it was on the built site in Chromium, with a mouse, the keyboard and emulated touch. No real phone or tablet was used.

- **The figures.** 6,338 results from 150 generated plans, with up to 16 rooms, six winds, grilles and turns, were compared with a model written separately. They all agreed, but for about a litre a second of rounding.
- **Ideas and help.** In those plans, 133 first ideas and 52 answers for a room were tried. Each gave its promised score, and none touched a private wall, a closed gap, a habit or a grille. No answer for a room made another room stuffy.
- **Saved work.** Replacing a plan and undoing that, two tabs, going Back after another tab's edit, full storage and an unreadable saved plan. Files that were old, empty, cut short, doubled or nested, or had a repeated key or a byte order mark. Nothing was lost without a notice.
- **The controls.** Double clicks, typing and then pressing elsewhere, bad numbers, the layout for printing, 16 rooms with 160 doors, and taps all over the sample at phone and tablet sizes.

### Bugs, worst first

Each starts from the three-bedroom sample.

**1. On a phone or an upright tablet, one tap on the plan can delete a room or a door, or change what the family said.** The window is 900 pixels wide or less. Places are in pixels from its top left, with the page not scrolled.

| Window | One tap on | What the page did |
|-|-|-|
| 768 × 954 | Bedroom 3's floor, at (654, 600) | Removed Bedroom 3 and its louvres, and the score rose from 39 to 44. The only notice was "Bedroom 2's south wall is now private." |
| 390 × 664 | Bedroom 3's floor, at (296, 420) | The same. |
| 375 × 553 | Bedroom 2's door, at (260, 336) | Removed the door, and the score fell to 36. |
| 800 × 700 | Bedroom 3's louvres, at (717, 601) | Changed them from "Open day and night" to "Open by day only", with no notice. |
| 390 × 664 | Bedroom 3's louvres, at (346, 416) | Left no panel open. |

The right answer is to open that part's panel and change nothing. The page says "Press one, or a room, to change it", and a mouse click at the first place does just that. In each case the tap was at a spot that the panel then covers. The first three were repeated with taps of 30, 120 and 250 ms, and rooms were also lost at 360 × 640 and 810 × 1010. The change is saved at once. Undo takes it back, but only if someone notices before a reload, and a changed habit is easy to miss.

**2. *Try it* does nothing straight after the plan is named.** Wait for the ideas, type "Smith" in the plan's name, and without pressing Enter click the first idea's *Try it*. It should keep the name and add the vent, for 17 openings and a score of 54. The name is kept, but there are still 16 openings, the score is still 39, and nothing says that the press was dropped.

**3. Escape doesn't drop what's typed, except in a room's panel.** Under *Winds and site*, type 3 over the Steady wind's speed of 16, press Escape, and click *Night*. The speed should still be 16, since README.md says that typing isn't kept on Escape, and a room's name is dropped that way. The page saves 3. It does the same with a wind's name and the plan's name.

### For the owner to decide

These look deliberate, or README.md allows them, but each could mislead a family.

- **An idea can make a room stuffy without saying so.** Press *Turn left* four times. The second idea, louvres in Bedroom 2's north-east wall, owns up only to "Living room by day (Steady wind): 25 → 21". It also takes Bedroom 1 from 10 to 7 by day in that wind, which is stuffy. A room went unnamed like this for 2 of the 133 first ideas. Should an idea name every room that it makes stuffy?
- **A grille in a door that's "Kept shut" carries nothing.** That's the sample's bathroom door, which is a likely place for one. Its panel says so. This is still open from the last ticket.
- **A file with `has_grille` misspelt opens with no grilles and no notice.** The sample with three bedroom grilles then scores 39, and not 64. It takes a file that's been edited by hand.
- **Resizing a room takes its neighbours' doors along.** Make the Hall 4 m wide, and Bedrooms 2 and 3 have no door. The page does say so.
- **When the winds are too faint for any help, the page gives another reason.** With 16 separate rooms, no openings, nothing private and six winds of 2 km/h, it says that no three changes would do it "without making another room stuffy, or touching what's private or kept shut". That could press a family to give up a private wall for nothing. That search took 21 seconds, and README.md's five-minute case wasn't reached.

## 2027-01-09, a second review, at 7cef095

The code is the same as in the review above, so its bugs still stand. This one looked where that one didn't.

### What was tried

All of it was on the built site in Chromium. Touch was emulated, and no real phone, tablet or printer was used.

- **The ideas' cards and the routes.** In 80 generated plans, all 298 ideas were tried, and not just the first. Each gave the score and the figures on its card, and each new opening went where its number was drawn and spared private walls. 543 routes stayed inside the rooms that they name, and added up to each room's result.
- **Long sessions.** 40 sessions of 90 random clicks, drags and keys made over 1,200 edits, with no panic. After each, a new tab showed the same plan and results, Undo went all the way back to the sample, and Redo came all the way forward.
- **Paper.** PDFs on A4, by day, at night, in dark mode, and with 36 openings and six long wind names. Nothing was cut off in the pages that were looked at.
- **A lost connection, and changes during a search.** Ideas still came. Help worked or said why it couldn't, and worked again once the connection was back. The slowest search, for 16 separate rooms, took 25 seconds.
- **Other ways in.** A phone on its side, the keyboard alone, drags that end off the plan, odd names for a saved copy, and presses straight after typing that makes the page shift.

### Bugs, worst first

Each starts from the three-bedroom sample. Places are in pixels from the window's top left.

**1. On a phone that's on its side, the plan fills the window and can't be scrolled past. Trying to can move a door.** Use touch at 844 × 390, and scroll down 212 pixels, so that only the plan shows. Swipe up from (420, 300) to (420, 60). There should be a plain way on to the tools, the stuffy rooms and the ideas, and back up to Undo. The page doesn't move. It didn't for any of 22 swipes, up and down, across the window, nor for one in the 10-pixel margin.

Two of those 22 changed the plan. The one from (192, 330) to (192, 60) put the kitchen's doorway in the living room's north wall. That left the kitchen with no door, took the score from 39 to 27, and was saved, with the warning, the score and Undo all out of sight. The page also stuck at 667 × 375 and 740 × 360. The only swipe that got out was in a room's panel, on past its end.

**2. After a room's size is typed, the next press on the plan moves an opening, or picks the wrong one.** Press Bedroom 2, type over its width of 4, and don't press Enter.

| Window | Width typed | Then | What the page did |
|-|-|-|-|
| 1180 × 740, touch | 6 | Tap Bedroom 1's window at (441, 230), with the finger slipping one pixel | Moved that window a metre east and saved it, with no notice |
| 1366 × 768, mouse | 7 | Click the bathroom's door at (579, 415) | Opened the panel of Bedroom 3's door, so a habit that's chosen next goes to the wrong door |

The right answer is to keep the width, open the panel of what was pressed, and change nothing else. The same tap moves nothing if Enter is pressed first. The window was also moved with a width of 5, and at 1024 × 700 and 768 × 954. With the mouse and a width of 6, none of the 16 openings got its own panel when it was clicked.

**3. The keys don't do what *Keys* says.** It says "Enter selects it. The arrows move an opening… Delete removes it." Tab to Bedroom 1's window, and press Enter, the right arrow and Delete. The window is selected, but it's neither moved nor removed. The arrow does move it if Enter is left out. The arrows don't move the newly selected room after *Add a room*, either.

**4. A click on another wind is dropped straight after a wind is given a long name.** At 1366 × 768, under *Winds and site*, choose the Storm wind, type "Wet season monsoon wind" as its name, and without pressing Enter click *Light breeze*. It should keep the name and show the Light breeze. The name is kept, but the renamed wind is still the one on show and in the fields. With the name "Sea breeze" it works.

### For the owner to decide

- **A new room is a living room, whatever it's called, so its door stays open at night.** On the empty site, draw a room of 4 m by 4 m and name it "Bedroom 1". Put a window in its north wall and a door in its south wall. Under "At night, with bedroom doors shut" the page says "No room is stuffy", and the score is 78. Once *Used as* is set to Bedroom, the room gets no air at night, and the score is 23. The plan, the tables and the paper don't show what a room is used as. Should they, or should a new room ask?
- **The paper leaves out some of what its figures depend on.** It doesn't give the shelter, or how often each wind blows. Its table has five rooms "Stuffy" by day in the Light breeze, and nothing says that this wind never blows by day. Two printouts could be compared without anyone knowing that their sites differ.
