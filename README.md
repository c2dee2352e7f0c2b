# Breeze Through the House

This page shows which rooms of a house plan get a breeze, by day and at night when the bedroom doors are shut. It's for a housing provider and a family to look at together. They place the windows, vents and doors, put in the local winds, and say what people really leave open. The page draws the air's routes, names the stuffy rooms and suggests what would help.

It's a sketch for comparing plans, and hasn't been checked against a real house. There's no server. The plan is kept in the browser, and can be printed or saved as a file.

## Try it

You need Stet, and Node 22.15 or later. Stet's pages are experimental, and this one has only been tried in Chromium. Run this, and open the address that it prints:

    stet run --watch

A first visit opens the three-bedroom sample. Each room's number is how many times an hour the breeze replaces its air, and the score, out of 100, is for the whole house.

1. The score is 39. Choose *Night*. In the Steady wind, the page says "Bedroom 1, Bedroom 2, Bedroom 3, Hall, Bathroom and Laundry are stuffy."
2. Under *What would help*, press *Try it* on the first idea, "High vent: Hall to Bedroom 3".
3. The score is now 54. Bedroom 3 has gone from 0 to 15, and the kitchen from 38 to 29. The page says "Bedroom 1, Bedroom 2, Bathroom and Laundry are stuffy." *Undo* takes the vent out again.

To make the plan your own, drag the openings along the walls, add more from the toolbar, or draw rooms. Press an opening to give it a screen or a grille, and to set its *habit*, which is when people leave it open. Press a room to see what air comes in and goes out, to mark a wall private, or to ask for help if it's stuffy. Put in the local winds under *Winds and site*, where you can also turn the house.

## What's proved, and what's only tested

The brief's four rules are proved for every plan, whenever the calculation finishes. The names in brackets are the functions and types that carry the claims.

1. **The air entering each room equals the air leaving it,** to the litre, since each flow is a sum over unbroken routes from outside to outside (`always_balances`).
2. **An opening that's kept shut carries nothing,** even with a grille (`airflow`).
3. **No idea and no room's help adds an opening to a private wall,** whichever of the wall's rooms marked it (`ideas`, `best_help`).
4. **Every room has exactly one result for each wind and door arrangement.** It's the air that enters that room, and the air changes an hour follow from that and the room's size (`survey`).

So is each of the detailed rules below that begins with **Proved**. Those are about the calculation, the two searches, and each edit to a house by itself.

The compiler also checks which functions can change what the family said (site/src/app.stet). Of the edits to a house, one can change a habit, two can mark or unmark a wall, one can set a grille, and one can remove an opening or a room. That only the right controls call them is only tested.

The other rules are only tested, and so are these:

- **How much air moves is only tested,** and a house with no air moving would keep every proved rule. The tests use houses worked out by hand, and generated plans with up to 16 rooms and six winds. There, each opening has to carry what the flow law gives, but for rounding, and shelter is compared with exact geometry.
- **That the calculation finishes** without a panic is only tested.
- **The score's weights, and the gains and losses that are shown,** are only tested. The proofs about the best idea and the best help take the score as given. Both searches are also compared with trying every allowed change, which for help is done on the samples and on plans with most walls private.
- **The page itself is only tested.** That's all that it draws and says, that a control or a press makes just the edit that was meant, and that results, ideas and help are for the plan on show. It's also the steps that swap in a whole plan: the end of a drag, Undo, saving, files and another tab's changes.
- **Touch is tested by Chromium's emulation,** in windows from 320 pixels wide. No real phone or pen has been tried.
- **Only some of the printout is tested:** the ideas, help, warnings, rooms' uses, grilles, the plan's name, the width of the results, and that Done and the bin are left off.

## Known limits

- On a small phone, the second half of a double tap can land on the panel's bin. Undo brings the part back.
- After Enter selects a part, or after *Add a room*, the arrows and Delete do nothing until the part has the focus again.
- An idea shows only its greatest loss, so it can make a room stuffy without naming it.
- The paper doesn't give the shelter, or how often each wind blows.
- When the winds are too faint for any help, the page still blames other rooms and what's private or kept shut.

## The rules in detail

The brief left much of this open. Check the rules of thumb, and the rules for doors at night, gaps, private walls, moved rooms and ideas, with the provider and the families.

### The air

- Wind presses on each outside wall by Swami and Chandra's fit for low buildings, and each opening passes air by the square root of the pressure across it. Heat, sun, fans, gusts and verandahs are left out, so a room with only one thing open gets no air. Streams that meet in a room really mix, and the routes show one way of pairing them.
- A room is *stuffy* under 10 air changes an hour, and *breezy* at 30 or more. Those limits, the openings' sizes, the screens' effect and the score's weights are rules of thumb. The samples' houses and winds are made up.
- By another rule of thumb, any one room shelters a metre of wall if it's nearer than three times its own longer side. That's measured along the wind, from the middle of that metre to where it first meets the room.
- **Proved:** There are two door arrangements, day and night. An opening that's shut at one of those times carries nothing then, unless it has a grille. A door in a bedroom's wall is shut at night whatever its habit, unless it leads outdoors and has a security screen. An open doorway follows its habit. Air only crosses a wall by an open opening or a grille (`airflow`).
- **Proved:** No air passes, and no idea goes, into a *closed gap*, which isn't outdoors. That's ground under 9 m² that rooms enclose on every side. Enclosed ground of 9 m² or more is a courtyard, and is outdoors. Ground that only touches at a corner isn't joined, and the grid's edge encloses nothing (`airflow`, `ideas`, `is_beside_closed_gap`).
- **Proved:** Each opening that none of these rules blocks is in the calculation, once. One with no grille counts as its kind's usual size, less its screen (`streams`, `gap_for`).
- A closed gap is drawn hatched. An opening's panel says why it carries nothing.

### Grilles

- **Proved:** While its door is shut for the day or the night, a grille passes air as a high vent would there, with the door's screen. It makes no difference while the door is open, or to one that's kept shut (`grille_works_as_vent`, `idle_grille_changes_nothing`).
- **Proved:** Only a door has a grille, inside or outside. It goes wherever its door goes, and is dropped when the door becomes another kind. Changing back doesn't restore it. No idea or help adds or removes one (`House`'s methods, `ideas`, `with_change`, `best_help`, `altered`).
- A door's panel has a tick box, *Has a grille*, and each press of it is one Undo. Ideas and help allow for the grilles that are there.

### Rooms, openings and private walls

- A plan has up to 16 rectangular rooms on a grid of 20 by 14 metres, and up to six winds.
- **Proved:** Rooms never overlap, and each opening has a metre of wall to itself. A room's move or new size that fits the grid is refused only when it would break one of those rules (`House`, `place_room`).
- At such a place a drag stays where it last fitted, the arrow keys hop over it, and a typed size is refused. Where along its wall each opening lands, and so whether two meet, is only tested.
- **Proved:** Moving an opening, or changing its kind or screen, keeps its habit. Moving, resizing or renaming a room keeps each room's private marks, and every opening with its habit, kind and screen. Setting a habit, a grille or a private wall changes nothing else, and nor does removing an opening (`House`'s methods, `Grip.pull`).
- **Proved:** Moving or resizing a room leaves behind any opening that's found to be another room's own. One that's put in a shared wall belongs to both rooms, and goes with whichever is moved (`place_room`).
- Finding an opening's owner is only tested. One in an outside wall stays with its room, even if another room comes up against it.
- A private wall is one whole side of a room. People can still put an opening there themselves.
- **Proved:** Removing a room takes only the openings that are left with no wall. Every private metre that still stands stays private, since each neighbour that touched a private side has its own whole side there marked. No other side gains a mark (`House`, `remove_room`).
- A notice names those neighbours, and one Undo takes it all back.
- In a room one metre wide, the label runs up the room, or takes three lines if the room is square. A name that can't be squeezed in is cut short on the plan, and is whole everywhere else.

### Warnings

Two warnings appear beside the stuffy rooms and on paper. The first names the rooms with no door, and the second those that are only called bedrooms.

- **Proved:** The rooms that are found to have no door are just those with no door or open doorway in their walls, whatever the habits (`doorless_rooms`).
- A room is only called a bedroom if it has "bed" in its name, in capitals or not, and isn't used as a bedroom. A "Sleepout" isn't noticed. Only *Used as* decides a room's figures, and both tables of results give it. A new room is a living room, whatever it's then called.

### Ideas

- **Proved:** An idea is screened louvres in an outside wall, a high vent in an inside wall that isn't a bathroom's, or a turn in steps of 15°. So none asks anyone to open what they keep shut. The first is the best of those by the score, and there is one if any would add a point. Each gives the score that it promises (`ideas`).
- **Proved:** *Try it* refuses an opening in a private wall, accepts any other change that fits, and changes nothing else (`with_change`).
- Ideas are ranked one at a time, and the later ones are the next best. Each shows its two main gains and its greatest loss, with the wind that they come in.

### Help for one room

A wind *counts* by day, or at night, unless it never blows then. A room that's stuffy in a wind that counts offers *Help this room*, for day and for night separately.

- **Proved:** The answer is one to three changes, in any rooms. Each is a new opening that an idea could add, or a swap of a sliding window in an outside wall for louvres with the same screen and habit. It never swaps a window that's kept shut, in a private wall or facing a closed gap. It changes no habit or mark, doesn't turn the house, and gives just the results that it promises (`best_help`, `altered`).
- **Proved:** It makes no room stuffy, by day or at night, in any wind that counts, and brings its own room out of stuffy in at least one. If any set of changes would do that, there is an answer (`best_help`).
- **Proved:** It has the most time out of stuffy, where Mostly is 6, Often 3, and Now and then 1. Ties go to the fewest changes, then the fewest new openings, and then the highest score before rounding, even if that's below today's. Each set is tried in one order only, though another could tip a result's rounding (`best_help`, `is_in_order`).
- Of sets that still tie, it's the one whose new openings are nearest the middles of their walls.
- Its changes are lettered, in the list and on the plan, where they replace the ideas' numbers. *Try these* makes them all, and one Undo takes them back.
- Any change to the plan ends the search and clears the answer. So does choosing another room, asking for the other time, *Stop* or *Close*. Looking at another wind or time doesn't. Nor does *Done*, after which it's at the top of *What would help*.
- An answer is printed with the plan, and isn't saved. Print doesn't wait for a search.
- The search runs in a worker, so the page stays usable, and a notice says so if the browser can't start one. In Chromium, on one core of a server, the samples take under a second, as does a large plan where one change does it all. It's slowest when some wind can't be helped. With six winds, 16 rooms in one block take up to about 50 seconds, and 16 separate rooms up to about 5 minutes.

### Taps, swipes and typing

- With Move, a tap opens a part's panel and changes nothing. With another tool it does only what that tool does. A second tap, however quick, goes to whatever is then under the finger.
- A press isn't a drag until it has gone 15 pixels with a finger or a pen, or 5 with a mouse.
- A swipe on the plan scrolls the page, unless it starts on something that the tool drags. That's an opening with Move, any wall with a tool that adds an opening, and anywhere with Rooms. Private wall drags nothing.
- Some strip 44 pixels across always scrolls. In a window that the plan could fill, or fill above a part's panel, it's the ground on the plan's right.
- What's typed in a field is kept on Enter or on leaving the field, and not on a reload. Escape puts back what was there, and leaves nothing to undo. A number's up and down arrows save at once.
- A press straight after typing keeps what was typed, and acts on what was under it, even if saving the text moves that. So Undo then takes back the typing. *Try these* after a typed size keeps the size and isn't tried, since that help was found for another house, and a notice says so.

### Saved plans and files

A plan is checked as it's loaded. It's refused, with a notice, if its rooms overlap, if an opening hasn't a metre of wall to itself, or if anything but a door has a grille. It's also refused if it leaves out its list of rooms or of openings, an opening's habit or screen, or a room's list of private walls. A door has no grille unless the file says so, which is how older plans open, and so a misspelt `has_grille` isn't noticed.

## The code

    stet test       # runs the tests, some of them in Chromium
    stet prove      # proves the claims
    stet release    # writes the site to site/dist

In site/src, rules/ has the model and its claims, and drawing/ has the geometry. Neither has vars or views. state/ has what the page remembers, and views/ has the markup.

| To follow | Read, in this order |
|-|-|
| The house and its edits | rules/house.stet, and its parts in rules/house/ |
| The air | passages, airflow, network, route and survey, in rules/ |
| An idea | rules/idea_search, state/ideas, views/ideas |
| A room's help | help_alterations, help_sets and help_search in rules/, state/help, views/room_help |
| What ideas and help share | rules/offers, rules/effects, views/proposal |
| A press on the plan | views/plan_drawing, drawing/aims, state/gesture, drawing/grips |
| An edit by a button or a key | state/editor, state/project |
| A warning or a sentence | rules/warnings, words.stet |

Tests and styles sit beside their files. The tests at the top of site/src span several files, and helpers.tests has the page tests' shared steps. rules/testing/ has the small houses, the generators and the shared slow models. Keep each spec function and slow model apart from the code that it checks, however alike they look.

The page uses Stet's look, icons, data_table, undo, tabs, menus, dialog, toasts, tooltips, shortcuts and uploads. It leaves extra/zoomable, because a drag on the plan has to move an opening or a room and not the picture, and the view already fits the house. It leaves extra/panes, because the panel has one useful width and goes under the plan on a phone.
