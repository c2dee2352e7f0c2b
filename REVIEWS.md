# Reviews

## 2027-01-09, at a20e6e2

### What was tried

All of it was on the built site in Chromium, with a mouse, the keyboard and emulated touch. No real phone or tablet was used.

- **The figures.** 6,338 results from 150 generated plans, with up to 16 rooms, six winds, grilles and turns, were compared with a model written separately. They all agreed, but for about a litre a second of rounding.
- **Ideas and help.** In those plans, 133 first ideas and 52 answers for a room were tried. Each gave its promised score, and none touched a private wall, a closed gap, a habit or a grille. No answer for a room made another room stuffy.
- **Saved work.** Replacing a plan and undoing that, two tabs, going Back after another tab's edit, full storage and an unreadable saved plan. Files that were old, empty, cut short, doubled or nested, or had a repeated key or a byte order mark. Nothing was lost without a notice.
- **The controls.** Double clicks, typing and then pressing elsewhere, bad numbers, the layout for printing, 16 rooms with 160 doors, and taps all over the sample at phone and tablet sizes.

### Bugs, worst first

Each starts from the three-bedroom sample.

**1. On a phone or an upright tablet, one tap on the plan can delete a room or a door, or change what the family said.** The window is 900 pixels wide or less. Places are in pixels from its top left, with the page not scrolled.

| Window | One tap on | What the page did |
|-|-|-|
| 768 × 954 | Bedroom 3's floor, at (654, 600) | Removed Bedroom 3 and its louvres, and the score rose from 39 to 44. The only notice was "Bedroom 2's south wall is now private." |
| 390 × 664 | Bedroom 3's floor, at (296, 420) | The same. |
| 375 × 553 | Bedroom 2's door, at (260, 336) | Removed the door, and the score fell to 36. |
| 800 × 700 | Bedroom 3's louvres, at (717, 601) | Changed them from "Open day and night" to "Open by day only", with no notice. |
| 390 × 664 | Bedroom 3's louvres, at (346, 416) | Left no panel open. |

The right answer is to open that part's panel and change nothing. The page says "Press one, or a room, to change it", and a mouse click at the first place does just that. In each case the tap was at a spot that the panel then covers. The first three were repeated with taps of 30, 120 and 250 ms, and rooms were also lost at 360 × 640 and 810 × 1010. The change is saved at once. Undo takes it back, but only if someone notices before a reload, and a changed habit is easy to miss.

**2. *Try it* does nothing straight after the plan is named.** Wait for the ideas, type "Smith" in the plan's name, and without pressing Enter click the first idea's *Try it*. It should keep the name and add the vent, for 17 openings and a score of 54. The name is kept, but there are still 16 openings, the score is still 39, and nothing says that the press was dropped.

**3. Escape doesn't drop what's typed, except in a room's panel.** Under *Winds and site*, type 3 over the Steady wind's speed of 16, press Escape, and click *Night*. The speed should still be 16, since README.md says that typing isn't kept on Escape, and a room's name is dropped that way. The page saves 3. It does the same with a wind's name and the plan's name.

### For the owner to decide

These look deliberate, or README.md allows them, but each could mislead a family.

- **An idea can make a room stuffy without saying so.** Press *Turn left* four times. The second idea, louvres in Bedroom 2's north-east wall, owns up only to "Living room by day (Steady wind): 25 → 21". It also takes Bedroom 1 from 10 to 7 by day in that wind, which is stuffy. A room went unnamed like this for 2 of the 133 first ideas. Should an idea name every room that it makes stuffy?
- **A grille in a door that's "Kept shut" carries nothing.** That's the sample's bathroom door, which is a likely place for one. Its panel says so. This is still open from the last ticket.
- **A file with `has_grille` misspelt opens with no grilles and no notice.** The sample with three bedroom grilles then scores 39, and not 64. It takes a file that's been edited by hand.
- **Resizing a room takes its neighbours' doors along.** Make the Hall 4 m wide, and Bedrooms 2 and 3 have no door. The page does say so.
- **When the winds are too faint for any help, the page gives another reason.** With 16 separate rooms, no openings, nothing private and six winds of 2 km/h, it says that no three changes would do it "without making another room stuffy, or touching what's private or kept shut". That could press a family to give up a private wall for nothing. That search took 21 seconds, and README.md's five-minute case wasn't reached.
