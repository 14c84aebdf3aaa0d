# Measuring Out the Months

This is a puzzle for the browser. You keep the calendar of a new world, whose moon and sun refuse to agree. Its years are drawn as one spiral, and each of its festivals needs a certain moon, season or market day.

You change the calendar by **decrees**, which lengthen a month, shorten it or put a leap month after it. Every later date then slides, which may mend one festival and upset another. Keep every festival, with as few decrees as you can, and you receive your calendar as a clay tablet. There are sixty worlds, and the first six teach the game.

## Start it

You need Stet, and Node 22.15 or later. Run this in the project's folder, and open the address that it prints.

    stet run --watch

## Finish World 1

The Night of Lanterns needs a full moon in both years. It's kept in the second, but comes a day early in the first. The clay panel of buttons is the **desk**, and the month Thaw I is already chosen there.

1. Press **Lengthen**. The desk says, "Every later date slides 1 day on. Kept: Night of Lanterns I. Lost: Night of Lanterns II."
2. Press the arrow to the right of Thaw I, which chooses Reed I. A change to this month moves only the second year's lanterns.
3. Press **Shorten**. The desk says, "Every later date slides 1 day back. Every festival is kept!"
4. Press **Receive your tablet**. It says "80 days, measured out by 2 decrees", and has three seals, since nobody could have used fewer. You can save it as a picture, or go on to the next world.

In a harder world, you can **pin** a festival so that nothing moves it, **clear** your decrees from one month on, or ask the astronomer for a **hint**. The **Rules** button lists the keys. Your progress is saved in the browser.

## What's proved, and what's only tested

The proofs cover the functions that the page calls, for every world and calendar, whenever they don't stop with an error.

| | Proved | Only tested |
|-|-|-|
| Decrees | Dates run in order, without gaps. A decree does just what it says, changes no earlier date, and is refused exactly when it meets a limit or a pin, or has nothing to work on. | Where the charted sky ends, which limit is named, and that the drawn sky never moves |
| Festivals | Each verdict and distance is right, and a world is finished exactly when every festival is kept. | Which days have each moon, season and market, and that no year is listed twice |
| Pins | No decree or clearing moves a pinned festival. Refusals, days within reach and dead ends follow the rules below. | That Start over and Best calendar pull them |
| Clearing | It repeals just the decrees that it should, and changes no earlier date. | That it starts from the chosen month |
| The astronomer | The search finds the fewest decrees, and hints lead to such a finish if there is one. | That the page's list of each world's fewest agrees with the search. Seals and results rest on that list. |
| Results | A best calendar finishes its world. No move makes it, or the best result, worse. A move is judged by the world that it's saved under.\* | The number of seals |
| Saving | Recording a move keeps its calendar and pins, and touches no other world. The function that saves reports success exactly when the browser took the save.\* | That every move is recorded, and comes back from the browser with no extra pins |
| Tabs | A move is recorded only if it starts from the recorded calendar and pins. A merge leaves alone a world that only one tab played. Joining two records picks the right calendar and pins, and keeps the better finish. | That the page looks for other tabs' saves, and joins every world that both played |
| Damage | A save that's found damaged isn't overwritten until it's copied.\* Each entry that's found goes only to its own number's world, and a calendar that doesn't fit costs nothing else. | Noticing damage, finding the entries and handing them to the page |

\* These rest on Stet's experimental model of pages.

All that the page shows, its buttons and keys, Undo and the layout are only tested, often beside a plain model. So are the sixty worlds: each can be finished, no two of its festivals share a month or a feast, and no decree can remove a festival's date. The search, hints, pins and reach also check that last rule as they run.

## The rules

### Decrees

- A decree works at the end of its month, ahead of any leap month that follows. It adds a day, takes one away, or inserts or strikes a leap month. Every later date slides by the same amount, and no earlier date changes, though a shortened month gives up its last. The moon, the seasons and the markets never move.
- A month can gain or lose at most two days, and be followed by at most one leap month, whose length is fixed by the world. A month at its limit suggests an earlier one only if some earlier month would accept the same decree.
- The sky is charted for one season past the last year, and no move may push the calendar beyond that.
- Only the decrees that still stand are counted, so reversing one is free. So are pins and hints.
- A move that's refused changes nothing. Its button can still be pressed, so that the desk says why.

### Festivals

- A festival is **kept** when all its needs hold on its day. A phase of the moon belongs to the one day during which the moon reaches it. A world is **finished** when every festival is kept, in every year in which it's held.
- Otherwise a festival shows how far it is from the nearest charted day that would suit it, or the later one in a tie. Each need's own distance is found the same way. The nearest day isn't always the cheapest, or one that decrees can reach.
- Picking a festival makes it the **watched** one, and chooses the month before its own, if there is one. The days that would suit it are edged in gold.
- A gold day is **within reach** if some run of decrees, none refused, would put the festival on it with the pins left in. That may upset unpinned festivals, or need later months shortened. Those days are bright, and the others faint and dashed. The desk gives the nearest on each side, leaving out the festival's own.

### Pins

- **Pin** holds the watched festival to its day, in that year alone. Only a kept festival can be pinned.
- The months before a pinned festival's own are **fixed**, and look baked. They can still be chosen, but no decree in one can be made or cleared, even among decrees that cancel out. This reason comes ahead of any other, and names the earliest pinned festival after the first month that would change.
- While there's a pin, a line by the tally gives the fewest decrees, in all, of any finish that leaves the fixed months alone. If there's none, that's a **dead end**, and the line names the earliest festival whose pin alone would rule out every finish.

### The six buttons

- **Undo** and **Redo** take back and repeat one **move**, with its calendar and pins together. A decree, a pin, an unpinning and each of the next three buttons is one move, and any move can earn seals.
- **Start over** repeals every decree and pulls every pin. A pin alone enables it.
- **Clear from here** repeals the decrees in the chosen month and every later one, and the desk says how many. A leap month belongs to the month before it. The chosen month, the watched festival and the pins stay as they were. It may start from a fixed month, but is refused whole if a pin forbids any of it, or if giving shortened months their days back would pass the end of the sky. With nothing to repeal, it's disabled, and its key does nothing.
- **Best calendar** brings back your best calendar and pulls every pin. It's disabled until there is one, and while the calendar is that one, whatever is pinned.
- **Hint** leads to the world's fewest decrees. If the pins allow that, it names a decree that they permit. If not, it says to unpin the latest pinned festival, and picks it.

Within one world and window size, no move shifts these buttons. They're above the desk, which grows with its news. The desk stays in view while the festivals are scrolled, except in a window under 480 pixels high.

### Results and seals

- A tablet has three seals for the world's fewest decrees, two for up to two more, and otherwise one.
- A world's **best calendar** is your finish with the fewest decrees, and the first in a tie. Its **best result** is the fewest decrees that you've finished it in, which gives its seals in the list of worlds.

### Saving

- Every move and every visit to a world is saved. Each world keeps its calendar, pins, best calendar and best result.
- After one that can't be saved, a line at the foot of the window says so, until a save succeeds. The tab plays on. Once there's room, its next move saves all that it has played, in every world.
- Tabs share their progress, and keep each other's work. If another tab changes this world's calendar or pins, those stand, and this tab loses its Undo. A finish that this tab couldn't save there still counts. If the tab has missed the change, its next move isn't made, and it shows the newer calendar and says why.
- An older save may lack parts, such as pins or a best calendar, and that isn't damage. A saved calendar that finishes its world counts as a finish. Seals with no calendar stay, and the next finish becomes the best calendar even if it's worse.
- Three saved things count as none, with no message: a best calendar that doesn't fit or finish its world, a result below the world's fewest decrees, and a pin on anything but a kept festival.

### Damaged saves

The desk reports damage on opening, until the next save, which first sets the old text aside as `progress.unread`. If there's no room for that, the old text stays untouched, and the save fails.

| Damage | What it costs |
|-|-|
| A name that the page has never written, a present calendar that doesn't fit its world, or an entry whose number is no world's | Only that part |
| A world's entry that can't be read, as when a pin isn't a feast's name and a year | That whole entry, and no other |
| Two entries under one number | The second, or the first if only the second has a calendar that fits |
| A last world that can't be read | The page opens World 1 |
| Text that isn't a save | Everything. Broken JSON still counts as a save if it has its `"records":[` and its closing `]}`, so a save that's cut short usually doesn't. |

## Limits

- Stet's pages are experimental, and this one has been tried only in Chromium.
- The keys need Latin letters. The buttons work with any keyboard.
- A browser that's killed may lose the last moves.
- A reload opens the world that was last visited in any tab.
- A browser has no lock on its storage, so if two tabs save within a few milliseconds, one save may be lost.
- A change that leaves a save which the page could have written goes unnoticed. So an edited result that could have been earned is believed, and an entry with a damaged number may be taken for another world's if its calendar fits there.
- To find saved finishes, the list of worlds has to make each world past the sixth whose calendar could beat its result. That takes about 15 ms for each, or a second for them all.

## The code

    stet prove --thorough
    stet test --thorough --scripts    # a few tests need Chromium
    slow/plant_mistakes.py            # checks that those catch planted mistakes, in some minutes

It's all in site/src, where a file's styles and tests are beside it. People have saves for the worlds in golden/worlds.txt, so never change that file to suit the code.

| | |
|-|-|
| Rules, with no vars or views | calendar, sky, world, verdict, pins, reach, astronomer |
| Why the search, the hints and reach are right | proofs/astronomer, proofs/reach |
| The worlds | atlas, and far_worlds, which makes the later ones from their numbers |
| The save | progress for its format, results, merging, salvage, and archive for the browser's storage |
| Play | game, keys |
| The spiral | wheel, sky_chart, month_band, markers, hub, with geometry in spiral and stretch |
| Beside it | app, tools, desk, festivals, almanac, help, world_picker |
| The tablet | reward, tablet, clay, cuneiform |
| Shared | words, emblems, moon, seals |
| Tests that span files | best_calendar, clearing, dead_ends, layout, pinning, saving, tabs, visiting, play for long games, and their helpers |

Of Stet's parts it uses the look, icons, dialog, tooltips, shortcuts, zoomable and undo. It leaves out data_table, since the festivals are a few cards with nothing to sort, and the tablet is a drawing. It leaves out toasts, since every move's news reads better in one place, and the notice of a failed save has to stay, while covering little of a phone. It leaves out `storage.slot`, which can't join a tab's unsaved moves to another tab's save.
