# Measuring Out the Months

A puzzle for the browser. You keep the calendar of a new world, whose moon and sun refuse to agree. Its years are drawn as one spiral, with a fixed ribbon of days and a band of clay months that slides along it. Each festival needs a certain moon, season or market day.

Pick a month, and **lengthen** it, **shorten** it or put a **leap month** after it. Every later date slides, which mends one festival and upsets others. Keep them all, and you receive your calendar as a clay tablet, which you can save as a picture. It has three seals if nobody could have used fewer decrees. **Best calendar** brings back your best finish, so trying to beat it risks nothing.

There are sixty worlds: six that teach the game, and the rest made from their numbers. **Hint** asks the astronomer, and **Rules** lists the keys. Your calendars are saved in the browser.

    stet run --watch                  # serves the page, and prints its address
    stet prove --thorough
    stet test --thorough --scripts    # a few tests need Chromium
    slow/plant_mistakes.py            # checks that those catch planted mistakes, in some minutes

It's written in Stet, whose pages are experimental. It has been tried only in Chromium.

## Limits

- A browser that's killed may lose the last moves.
- The keys need Latin letters. The buttons work with any keyboard.
- A reload opens the world that was last visited in any tab.

## Clear from here

- **Clear from here**, or the key C, repeals the decrees that stand in the chosen month and every later one. A leap month belongs to the month before it. If none stands there, the button is disabled and the key does nothing.
- It's one move, which is saved, undone and redone, and can earn seals. The chosen month, the watched festival and the pins stay as they were.
- It pulls no pin, and is refused whole if it would repeal a decree in a fixed month, even decrees that cancel out. The desk names the earliest pinned festival after the first of them. It can start from a fixed month, so long as all that it repeals is in free ones.
- Otherwise it's refused whole if giving shortened months their days back would run the calendar off the charted sky. As with a decree, the button can still be pressed, so that the desk says why.

## Pins, reach and dead ends

- **Pin**, or the key P, pins the watched festival to its day, in that year alone. Only a kept festival can be pinned, and a pin costs no decree and no seal.
- The months before a pinned festival's own are **fixed**, and look baked. They can still be chosen, but any decree in one is refused, ahead of any other reason, in the name of the earliest pinned festival that it would move.
- Pinning and unpinning are moves, which are saved, shared by tabs, undone and redone. **Start over** and **Best calendar** pull every pin, and one Undo brings back both calendar and pins.
- A gold day is **within reach** if some run of decrees, none refused, would put the watched festival on it with the pins left in. That may upset unpinned festivals, or need later months shortened to fit the charted sky. Those days are bright, and the others faint and dashed. The desk gives the nearest on each side, leaving out the festival's own.
- While there's a pin, a line by the tally gives the fewest decrees, in all, of any finish that leaves the fixed months alone. If there's none, that's a **dead end**, and the line names the earliest pinned festival whose pin alone would rule out every finish.
- Hints lead to the world's fewest decrees, whatever is pinned. If the pins allow that, a hint is a decree that they permit. If not, it's to unpin the latest pinned festival, which becomes the watched one.

## The page

- Within one world and window size, no move shifts Undo, Redo, Start over, Clear from here, Best calendar or Hint. They're above the desk, which grows with its news. Best calendar is disabled until there is one.
- The desk stays in view while the festivals are scrolled. In a window under 480 pixels high, it scrolls away with the page.

## The rules that it keeps

**Proved,** for every world, calendar and decree. The proofs are about the rules that the page calls. They don't cover what it draws, what the browser does with a save, or a call that stops with an error.

- **Days are whole, and numbered without gaps.** Every day from a calendar's first to its last has a date of its own, every date has a day, and the dates run in order.
- **A decree never changes an earlier date.** It works at the end of its month, ahead of any leap month that follows it. Every day before that keeps its date, apart from the one that a shortened month gives up. Every later date slides by the same amount, apart from those of a leap month that's struck.
- **A decree does just what it says,** and adds one to the count of decrees or takes one back. Pins aside, it's refused exactly when it would break a limit under "Where the brief was silent", or has no month or leap month to work on. It then changes nothing. Where the charted sky ends, and which limit a refusal names, are only tested.
- **A festival is kept exactly when all its needs hold on its day.** Otherwise its distance is to the nearest charted day on which they all do. Each need's own distance is found the same way.
- **A world is finished exactly when every festival is kept,** in every year in which it's held. The sky that judges them is the world's, whatever the calendar. Which days have a given moon, season or market is only tested, and so is that no year is listed twice.
- **No keeper can beat the astronomer.** The astronomer's search finds the fewest decrees that finish a world, if any do. The page takes that number from a list in atlas.stet, and it's only tested that the list agrees with the search, for all sixty worlds. "No keeper could have done it in fewer decrees", the seals and the best results all rest on that test.
- **A pinned festival is always kept, and no decree takes it off its day.** A festival can be pinned exactly when it's kept. Pins refuse every decree in a fixed month and no other, ahead of any other reason, and name the earliest pin that would move.
- **Clearing changes no date before the chosen month.** Earlier months keep their decrees and leap months, and the rest become plain. The count of decrees falls by just the number repealed.
- **Clearing never moves a pinned festival, or pulls a pin.** It's refused, and changes nothing, exactly when it would change a fixed month or pass the end of the charted sky. If both, the refusal names a pin. The pin named is the earliest with a decree to repeal before it.
- **A day is within reach exactly when** it suits the festival, and some run of decrees, none refused, would put the festival on it with the pins left in. Of those, the nearest on each side is picked.
- **There's a dead end exactly when** there's a pin, and every finish would change a fixed month. It names the earliest pin that alone rules out every finish. Otherwise "With these pins it can be done in…" gives the fewest decrees that the pins allow.
- **Hints lead to the fewest decrees, from any calendar and pins.** In a world that can be finished, there's a hint until it's finished in the fewest. If the pins rule that out, the hint is to pull the latest pin. Otherwise it's a decree that isn't refused, and that brings such a finish nearer.
- **Recording a move keeps its calendar exactly,** and touches no other world's record. It's refused, and changes nothing, exactly when the recorded calendar or pins aren't the ones that the move was made from.
- **A recorded move loses none of its pins,** and a saved pin counts only on a kept festival. That no other festival or year comes back pinned is only tested.
- **A world's best calendar always finishes it,** whatever was saved. A move replaces it exactly when the new calendar finishes the world in fewer decrees, or is the first to finish it. The page always judges a move by the world that it's saved under, though that proof uses Stet's experimental model of pages.
- **A move never makes a best result worse.** A finish in fewer decrees becomes the best result, and nothing else changes it. A saved result counts unless it's below the world's fewest decrees.
- **Of the entries found in a damaged save, no world gets one with another's number,** and each world that has a readable one gets one. Noticing the damage, finding the entries and handing them to the page are only tested. A change that leaves a save which the page could have written goes unnoticed.
- **A save that's found to be damaged is never overwritten until the browser has taken a copy of its text.** One function does all the saving, and it reports success exactly when the browser has taken the save. This uses Stet's experimental model of pages too.
- **A calendar that doesn't fit its world costs nothing else in its entry.**
- **Taking in another tab's save leaves a world that only one tab has played just as that tab had it.** Where a world's two records are joined, the other tab's calendar and pins stand if it changed them, and otherwise this tab's do. The best calendar is then as good as either's. That they're joined whenever both tabs have played the world is only tested.

**Checked at run time:** the search, hints, pins and reach stop with an error if a decree could remove the date of a festival that they work on.

**Only tested:**

- **No decree moves the moon or the seasons that are drawn.** The sky is worked out from the world's number and the day's, and never sees the calendar. Every page test checks after each step that the page's sky is its world's. One makes two decrees in every month of three worlds, and checks that each day's moon, season and market stay as they were drawn.
- All sixty worlds can be finished. In each, no decree can remove a festival's date, and no two festivals share a month or a feast.
- All sixty are still the ones that people have saves for, which are in site/src/golden/worlds.txt. Don't change that file to suit the code.
- That the buttons and keys make the decrees that they name, and that the page shows the months, verdicts, pins, reach, dead ends and hints that the rules give. Long games are played beside a plain model, in play.tests.
- That the page records every move under the right world, changes its records in no other way, and gets them back from the browser's storage.
- That damage to one entry costs no other world anything, that the desk says so, and that the old text is set aside. Changing any one character of a save is noticed unless all of it is still used. That's in salvage.tests.
- That every move is saved or the page says that it wasn't, and that the next save with room has all that the tab has played. Two tabs play beside a model, in saving.tests.
- That no move shifts the six buttons, and that the desk hides no festival for good. That's in layout.tests, at several sizes of window.
- That Best calendar brings back the best calendar, in any tab, and that a refusal suggests an earlier month exactly when one would accept the decree. Both are played beside models.
- That Start over and Best calendar pull every pin, and that Undo and Redo bring back calendar and pins together.
- That Clear from here starts from the chosen month, that the desk gives the number repealed or the reason for a refusal, and that one Undo brings back exactly the calendar and pins. That's in clearing.tests, and beside the model in play.tests.
- That a tab never saves over a calendar or pins that it hasn't seen, and keeps its Undo until another tab changes those. That's in tabs.tests and pinning.tests. A browser has no lock on its storage, so of two saves within a few milliseconds, one may still be lost.
- The seals, all else that's drawn, undo, and fitting a phone.

## What's saved

- Each world keeps its present calendar and pins, its best result, and its best calendar: of those that have finished it, the one with the fewest decrees, and the first in a tie. Bringing that back is a move like any other.
- After a move or a visit that can't be saved, a line at the foot of the window says so, until a save succeeds. The tab plays on. Once there's room, its next move saves all that it has played, in every world, and keeps other tabs' work. If another tab has changed the same world's calendar or pins meanwhile, those stand, but a finish that this tab made there still counts.
- A saved calendar that finishes its world counts as a finish. An older save may have seals and no such calendar. Those seals stay, and the next finish becomes the best calendar even if it's worse.
- A saved best calendar that doesn't fit or doesn't finish its world counts as none, and so does a result below the world's fewest decrees. Neither gets a message. An edited result that could have been earned is believed.
- An older save has no pins. A saved pin on anything but a kept festival counts as none, with no message. A pin that isn't a feast's name and a year at all is damage to its entry.
- Each world's entry stands or falls alone, and one that can't be read is dropped whole. A last world that can't be read means World 1. Text that isn't a save at all starts afresh. A save that's no longer JSON still counts as one if it has its `"records":[` and its closing `]}`, as the page writes them, so one that's been cut short usually doesn't. In each case the desk says so on opening, until the next save, which sets the old text aside as `progress.unread`. If there's no room for that, the old text stays untouched, and the page says that it couldn't save.
- A name that the page has never written is damage too, and so are a present calendar that doesn't fit its world and an entry whose number is no world's. Each costs only that part, and brings the same message and copy. A part that's only missing, as in an older save, isn't damage.
- Of two entries under one number, the first is kept, unless only the other has a calendar that fits that world. So if damage gives one entry another world's number, and its calendar fits there too, it may be taken for that world's.
- To find saved finishes, Worlds has to make each far world whose calendar could beat its result. That takes about 15 ms for each, or a second if all were left unfinished with enough decrees.

## Where the brief was silent

- A decree adds a day, takes one away, or inserts a leap month. Only those that still stand are counted, so trying something and reversing it is free. So are hints.
- A month can gain or lose at most two days. At most one leap month follows it, and a leap month's length is fixed by the world. A month that's at its limit suggests an earlier one only if some earlier month would accept the same decree.
- The sky is charted for one season past the last year, and no decree may push the calendar beyond that. World 41 would take 11 decrees without that limit, and takes 12 with it.
- A phase of the moon belongs to the one day during which the moon reaches it.
- "2 days early" points to the nearest day that would do, and to the later one in a tie. That isn't always the cheapest day to aim for, or one that decrees can reach, and the Rules say that another will do.
- A pin alone enables Start over, but not Best calendar, which stays disabled while the calendar is the best one.
- A hint to unpin picks its festival just as a click would, so it also chooses the month before it.
- Tabs share their calendars and pins. A move in a tab that has missed a change to either isn't made, and the tab shows the newer one and says why.

## The code

It's all in site/src, where a view's styles and tests are beside it.

| | |
|-|-|
| Rules, with no vars or views | calendar, sky, world, verdict, pins, reach, astronomer, progress, salvage |
| Why the search, the hints and reach are right | proofs/astronomer, proofs/reach |
| The worlds | atlas, far_worlds |
| State | game, keys, and archive for the browser's storage |
| The spiral | wheel, sky_chart, month_band, markers, hub, with geometry in spiral and stretch |
| Beside it | app, desk, festivals, help, world_picker |
| The tablet | reward, tablet, clay, cuneiform |
| Shared | words, emblems, moon, seals |

Of Stet's parts it uses the look, icons, dialog, tooltips, shortcuts, zoomable and undo. It leaves out data_table, since the festivals are a few cards of buttons with nothing to sort, and the tablet is a drawing. It leaves out toasts, since every move has news, which reads better in one fixed place on the desk. The notice of a failed save isn't a toast either, since it has to stay until a save succeeds, and has to cover little of a phone. It leaves out `storage.slot`, which can't join a tab's unsaved moves to another tab's save.
