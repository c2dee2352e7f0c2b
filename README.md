# Breeze Through the House

A house plan that shows which rooms get a breeze, by day and at night when the bedroom doors are shut. It's for a housing provider and a family to look at together.

- **Change the house.** Drag windows, vents and doors along the walls, add more from the toolbar, or draw your own rooms. Press an opening to give it a screen, and to say whether people really leave it open. A door can have a grille too.
- **Put in the local winds** under *Winds and site*, where you can also turn the house.
- **See what happens.** The plan draws the air's routes and names the stuffy rooms. Press a room to see what comes in and what goes out.
- **Try an idea** from *What would help*. Each shows its two main gains and its greatest loss, with the wind that they come in.
- **Ask for help for one room.** A stuffy room's panel offers *Help this room*, which looks for up to three changes that would air it.

The plan is kept in the browser, and can be printed or saved as a file. There's no server. The page is written in Stet, whose pages are experimental, and it has only been tried in Chromium.

    stet run --watch    # serves the page (needs Node 22.15 or later)
    stet test           # runs the tests, some of them in Chromium
    stet prove          # proves the claims
    stet release        # writes the site to site/dist

## The rules that it keeps

These are proved for every plan, whenever the calculation finishes. That it finishes without a panic is only tested.

The proofs are about the calculation, and about each edit to a house by itself. That a click, a tap or a drag makes the edit that was meant, and no other, is only tested. So is how much air moves. There's more on both below the table.

| Rule | Where, in site/src/rules |
|-|-|
| The air entering each room equals the air leaving it, to the litre. Each flow is a sum over unbroken routes from outside to outside. | `always_balances` in route.stet |
| An opening that's kept shut carries nothing, even with a grille. One that's shut for the day or the night carries nothing then, unless it has a grille. A bedroom door counts as shut at night, unless it's an outside door with a security screen. Air only crosses a wall by an open opening or a grille. | `airflow` in airflow.stet |
| No air passes, and no idea goes, into a closed gap. That's any patch of ground under 9 m² that rooms enclose. | `airflow` in airflow.stet, `ideas` in idea_search.stet, and `is_beside_closed_gap` in gaps.stet |
| Each opening that those two rules don't block is in the calculation, once. One with no grille counts as its kind's usual size, less its screen. | `streams` and `gap_for` in airflow.stet |
| A grille makes no difference at a time when its door is open, or to a door that's kept shut. While its door is shut for the day or the night, the air moves just as it would with a high vent in that place, with the door's screen. | `idle_grille_changes_nothing` and `grille_works_as_vent` in airflow.stet |
| Only a door has a grille. Setting or clearing one changes nothing else in the house. It stays with its door when that or its room is moved, and is dropped when the door becomes another kind. No idea and no room's help adds or removes one. | `Opening` and `House`'s methods in house.stet, `ideas` and `with_change` in idea_search.stet, `best_help`, and `altered` in help_alterations.stet |
| Moving an opening, or changing its kind or screen, keeps its habit: when people leave it open. Moving, resizing or renaming a room keeps each room's private marks, and every opening with its habit, kind and screen. A move or a new size that fits the grid is refused only when rooms would overlap or two openings would meet. Where along its wall each opening lands, and so whether two meet, is only tested. | `House` and its methods in house.stet, and `Grip.pull` in ../drawing/grips.stet |
| Moving or resizing a room leaves behind any opening that's found to be another room's own. Finding its owner is only tested. A door that's put in a shared wall belongs to both rooms, and goes with the one that's moved. | `place_room` in house.stet |
| Setting a habit or a private wall changes nothing else. Removing an opening leaves the rest as they were. Removing a room takes only the openings that are left with no wall. | `House`'s methods |
| After a room is removed, every metre of wall that was private and still stands is private. Only the neighbours' sides that touched its private sides gain a mark. | `House` and `remove_room` in house.stet |
| No suggestion adds an opening to a wall that the room on either side has marked private. *Try it* refuses one that would, accepts any other that fits, and changes nothing else. | `ideas` and `with_change` in idea_search.stet |
| The first idea is the best by the page's score, of the changes that ideas may offer: screened louvres or a high vent in any allowed metre of wall, or any turn in steps of 15°. If one of those would add a point, there is an idea. Each idea gives the score that it promises, though it may make some room stuffy. | `ideas` in idea_search.stet |
| A room's help makes no room stuffy, by day or at night, in any wind that blows then. It brings its own room out of stuffy in at least one such wind. | `best_help` in help_search.stet |
| A room's help is one to three of the changes listed under *Help this room*. Making them changes no habit, no mark, nothing in a private wall and nothing that's kept shut, and gives just the results that were promised. | `best_help`, and `altered` in help_alterations.stet |
| Of all the sets of changes that keep those two rules, a room's help gives it the most time out of stuffy. Ties go to the fewest changes, then the fewest new openings, and then the highest score. If any set would do, there is an answer. Each set is tried in one order only, though another order could tip a result's rounding. | `best_help`, and `is_in_order` in help_sets.stet |
| Every room has exactly one result for each wind and door arrangement. Its litres are the air that enters that room, and its air changes an hour follow from those and the room's size. | `survey` in survey.stet |
| The rooms that are found to have no door are just those with no door or open doorway in their walls. | `doorless_rooms` in warnings.stet |
| Rooms never overlap, and each opening has a metre of wall to itself. | `House` in house.stet |

**The compiler checks which functions can change what the family said,** by the claims in site/src/app.stet. Of the edits to a house, one function can change a habit, two can mark or unmark a wall, one can set a door's grille, and one can remove an opening or a room, and so pass on that room's marks. That only the right controls call them is only tested.

**A saved plan or a file is checked as it's loaded,** and is refused, with a notice, if its rooms overlap, if an opening hasn't a metre of wall to itself, if it has no list of rooms or of openings, if an opening's habit or screen isn't stated, or if a room has no list of private walls. The checks for what's missing are only tested.

**How much air moves is only tested,** and a house with no air moving would still keep every proved rule. The tests use houses worked out by hand, up to 16 rooms in a row, and generated plans with up to 16 rooms, wings, grilles and six winds. In those, each opening has to carry what the flow law gives, but for rounding, and each wall's shelter is compared with exact geometry. These are also only tested:

- That a plan with no grille gets the figures that it got before there were grilles. That's compared on the samples and on twelve generated plans.
- How the score weighs rooms and winds, each idea's gains and losses, and the greatest loss from a room's help. The proofs about the first idea and about a room's help take the score as given.
- That the later ideas are the next best. They're compared with trying every allowed metre of wall and every turn, on the same kind of generated plans.
- That a room's help keeps near the middles of its walls. The rest of its ranking is also compared with trying every three places, on the samples and on generated plans with most of their walls private.
- That each control acts on the opening or room that was chosen, and that ideas, help and results are worked out for the plan on show. That includes when help is offered, stopped and cleared.
- All that's under *Taps, swipes and typing*, with Chromium's emulated touch, in windows from 320 pixels wide. No real phone or pen has been tried.
- The steps that swap in a whole plan: the end of a drag, undo, saving, files and another tab's changes.
- All that the page draws and says. On paper, only the ideas, a room's help, the rooms with no door, the warning about "bed", what each room is used as, the list's grilles, the plan's name, the width of the results, and that Done and the bin are left off are tested.

## The model

It's a sketch for comparing plans, and hasn't been checked against a real house. Wind presses on each outside wall by Swami and Chandra's fit for low buildings, and a wall close behind another part of the house counts as sheltered. Each opening passes air by the square root of the pressure across it. Heat, sun, fans, gusts and verandahs are left out, so a room with only one thing open gets no air here. Where streams meet in a room they really mix, and the routes show one way of pairing them.

The brief left these open too, and they should be checked with the provider and the families:

- **Stuffy** is under 10 air changes an hour, and **breezy** is 30 or more. Those limits, the sizes of the openings, the screens' effect and the score's weights are rules of thumb.
- **Shelter fades with distance, by a rule of thumb.** A room shelters a metre of wall only when it's nearer than three times its own longer side, measured along the wind from the middle of that metre to where it first meets the room. Any one such room is enough.
- **There are two door arrangements,** day and night. A bedroom's door in an outside wall, with a security screen, follows its habit. Every other door in a bedroom's wall is shut at night, whatever its habit says, including one into a closed gap. An open doorway isn't.
- **A private wall** is one whole side of a room. People can still put an opening there themselves.
- **A private mark outlasts its room.** When a room is removed, each neighbour that touched one of its private sides has its own whole side there marked, and a notice names them. One Undo takes it all back. A room that's moved or resized takes its marks along.
- **An opening in an outside wall stays with its room,** even if another room comes up against it.
- **Two openings can't meet.** A place where they would is treated like one where rooms would overlap: a drag stays where it last fitted, the arrow keys hop over it, and a typed size is refused.
- **A closed gap isn't outdoors.** That's ground which rooms enclose on every side, and that's under 9 m². Ground that only touches at a corner isn't joined, and the grid's edge encloses nothing. It's drawn hatched. An opening into one carries nothing, and its panel says why. No idea goes there. An enclosed gap of 9 m² or more is a courtyard, and is outdoors.
- **Ideas** are screened louvres in an outside wall, a high vent in an inside wall that isn't a bathroom's, or a turn. They're ranked one at a time, and never ask anyone to open what they keep shut.
- **In a room one metre wide,** the label runs up the room, or takes three lines if the room is square. A name that can't be squeezed in is cut short on the plan, and is whole everywhere else.
- **The samples' houses and winds are made up.** A plan has up to 16 rectangular rooms on a grid of 20 by 14 metres, and up to six winds.

## Rooms and their doors

- **Only *Used as* decides a room's figures,** and a new room is a living room, whatever it's then called. Both tables of results give what each room is used as.
- **A room with "bed" in its name, in capitals or not, that isn't used as a bedroom** is named in a warning beside the stuffy rooms and on paper. No other name is noticed, so a "Sleepout" or "Nana's room" gets no warning.
- **A door in a shared wall goes with whichever room is moved or resized,** since the page can't know whose it is. Any room with no door or open doorway in its walls, whatever the habits, is named beside the stuffy rooms and on paper.

## Taps, swipes and typing

- **With Move, a tap opens a part's panel and changes nothing.** With another tool it does only what that tool does. A press isn't a drag until it has gone 15 pixels with a finger or a pen, or 5 with a mouse. A second tap, however quick, goes to whatever is then under the finger, which on a small screen may be the panel.
- **A swipe on the plan scrolls the page, unless it starts on something that the tool drags.** That's an opening with Move, any wall with a tool that adds an opening, and anywhere with Rooms. Private wall drags nothing.
- **Some strip 44 pixels across always scrolls.** In a window that the plan could fill, or fill above a part's panel, it's the ground on the plan's right.
- **What's typed in a field is kept on Enter or on leaving the field,** and not on a reload. Escape puts back what was there, and leaves nothing to undo. A number's up and down arrows save at once.
- **A press straight after typing keeps what was typed, and acts on what was under it,** even if saving the text moves that. Undo then takes back the typing. *Try these* after a typed size keeps the size and isn't tried, since that help was found for another house, and a notice says so.

## A grille in a door

A door's panel has a tick box, *Has a grille*. Ticking or unticking it changes nothing else, and is one Undo. A plan with no grille gives the results that it always did.

- **While its door is shut for the night or for the day, a grille passes air as a high vent would** in that place, with the door's screen. That goes for inside and outside doors. While the door is open, it adds nothing.
- **A door that's kept shut carries nothing, even with a grille,** since the brief says that of every opening that residents keep shut. Its panel says so. Nor does a grille pass air into a closed gap.
- **It goes wherever its door goes.** Changing the door to another kind drops it, and changing back doesn't restore it.
- **It's saved with the plan.** A door has none unless the file says so, which is how older plans open, and so a misspelt `has_grille` isn't noticed. A file with a grille in anything but a door is refused.
- **Ideas and a room's help** allow for the grilles that are there, and never suggest one.

## Help this room

Here a wind *counts* by day, or at night, unless it never blows then. A room that's stuffy in a wind that counts offers help, for day and for night separately.

- **The answer is one to three changes, in any rooms.** Each is a new opening, just as an idea may add one, or a swap of a sliding window in an outside wall for louvres with the same screen and habit. A window that's kept shut, in a private wall or facing a closed gap is never swapped. No habit changes, and the house isn't turned.
- **No room pays for it.** A set is ruled out if any room that isn't stuffy would become so, by day or at night, in a wind that counts.
- **The room has to come out of stuffy in at least one more wind that counts.** The answer has the most time out of stuffy (Mostly is 6, Often 3, and Now and then 1), then the fewest changes, then the fewest new openings, and then the highest score before rounding, even if that's below today's. Of sets that still tie, it's the one whose new openings are nearest the middles of their walls.
- **Any change to the plan, or choosing another room, ends the search and clears the answer.** So does asking for the other time, or pressing *Stop* or *Close*. Looking at another wind or time doesn't. Nor does *Done*, after which it's at the top of *What would help*.
- **Its changes are lettered,** in the list and on the plan, where they replace the ideas' numbers. *Try these* makes them all, and one Undo takes them back.
- **An answer is printed with the plan, and isn't saved.** Print doesn't wait for a search that's still going.

The search runs in a worker, so the page stays usable. If the browser can't start one, a notice says so. These times are from Chromium, on one core of a server. It's slowest when some wind can't be helped, since every set of three is then tried.

| Plan | Time |
|-|-|
| The samples | Under a second |
| 16 rooms in one block, with six winds | Under a second when one change does it all, and up to about 50 seconds |
| 16 separate rooms, with six winds too faint to help | About 5 minutes |

## Known limits

- On a small phone, the second half of a double tap can land on the panel's bin. Undo brings the part back.
- After Enter selects a part, or after *Add a room*, the arrows and Delete do nothing until the part has the focus again.
- An idea shows only its greatest loss, so it can make a room stuffy without naming it.
- The paper doesn't give the shelter, or how often each wind blows.
- When the winds are too faint for any help, the page still blames other rooms and what's private or kept shut.

## The code

In site/src, rules/ has the model and its claims, and drawing/ has the geometry. Neither has vars or views. state/ has the saved plan and the editor, and views/ has the markup. Tests and styles sit beside their files.

It uses Stet's look, icons, data_table, undo, tabs, menus, dialog, toasts, tooltips, shortcuts and uploads. It leaves extra/zoomable, because a drag on the plan has to move an opening or a room and not the picture, and the view already fits the house. It leaves extra/panes, because the panel has one useful width and goes under the plan on a phone.
