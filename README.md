# Breeze Through the House

A house plan that shows which rooms get a breeze, by day and at night when the bedroom doors are shut. It's for a housing provider and a family to look at together.

- **Change the house.** Drag windows, vents and doors along the walls, add more from the toolbar, or draw your own rooms. Press an opening to give it a screen, and to say whether people really leave it open.
- **Put in the local winds** under *Winds and site*, where you can also turn the house.
- **See what happens.** The plan draws the air's routes and names the stuffy rooms. Press a room to see what comes in and what goes out.
- **Try an idea** from *What would help*. Each shows the rooms that gain most, and the one that loses most.

The plan is kept in the browser, and can be printed or saved as a file. There's no server. The page is written in Stet, whose pages are experimental, and it has only been tried in Chromium.

    stet run --watch    # serves the page (needs Node 22.15 or later)
    stet test           # runs the tests, some of them in Chromium
    stet prove          # proves the claims
    stet release        # writes the site to site/dist

## The rules that it keeps

These are proved for every plan, whenever the calculation finishes.

| Rule | Where, in site/src/rules |
|-|-|
| The air entering each room equals the air leaving it, to the litre. Each flow is a sum over unbroken routes from outside to outside. | `always_balances` in route.stet |
| An opening that's kept shut carries nothing. Nor does one at a time when people shut it, or a bedroom door at night. Air only crosses by an open opening, from one side of it to the other. | `airflow` in airflow.stet |
| No suggestion adds an opening to a wall that the room on either side has marked private, and *Try it* refuses one that would. | `ideas` and `with_change` in advice.stet |
| Every room has exactly one result for each wind and door arrangement, and its litres are the air that enters that room. | `survey` in survey.stet |
| Rooms never overlap, and each opening has a metre of wall to itself. A saved plan that breaks this isn't loaded. | `House` in house.stet |

A house with no air moving would keep all of those rules. **How much air moves is only tested:** against small houses worked out by hand, and by checking on generated networks that each opening obeys the flow law and that the routes lose only rounding. These are also only tested:

- The air changes an hour, the ratings, the score and each idea's gains and losses.
- That the first idea is the best. It's compared with trying every allowed metre of wall and every 15° turn, on generated houses.
- All that the page draws and says, and dragging, undo, saving and files. The print layout was only looked at.

## The model

It's a sketch for comparing plans, and hasn't been checked against a real house. Wind presses on each outside wall by Swami and Chandra's fit for low buildings, and a wall behind another part of the house counts as sheltered. Each opening passes air by the square root of the pressure across it. Heat, sun, fans, gusts and verandahs are left out, so a room with only one thing open gets no air here. Where streams meet in a room they really mix, and the routes show one way of pairing them.

The brief left these open, and they should be checked with the provider and the families:

- **Stuffy** is under 10 air changes an hour, and **breezy** is 30 or more. Those limits, the sizes of the openings, the screens' effect and the score's weights are rules of thumb.
- **There are two door arrangements,** day and night. At night every door in a bedroom's wall is shut, whatever its habit says. An open doorway isn't.
- **A private wall** is one whole side of a room. People can still put an opening there themselves.
- **Ideas** are screened louvres in an outside wall, a high vent in an inside wall that isn't a bathroom's, or a turn. They're ranked one at a time, and never ask anyone to open what they keep shut.
- **The samples' houses and winds are made up.** A plan has up to 16 rectangular rooms on a grid of 20 by 14 metres, and up to six winds.

## The code

In site/src, rules/ has the model and its claims, and drawing/ has the geometry. Neither has vars or views. state/ has the saved plan and the editor, and views/ has the markup. Tests and styles sit beside their files.

It uses Stet's look, icons, data_table, undo, tabs, menus, dialog, toasts, tooltips, shortcuts and uploads. It leaves extra/zoomable, because a drag on the plan has to move an opening or a room and not the picture, and the view already fits the house. It leaves extra/panes, because the panel has one useful width and goes under the plan on a phone.
