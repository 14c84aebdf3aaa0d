# Reviews

## 2027-01-08, of e5495c4

One bug, which takes a damaged save. I found none in play.

### What I tried

All in Chromium on the built page, apart from the changes of one character.

- About 20,000 random keys and clicks across all sixty worlds, beside a separately written model: decrees, clearing, pins, hints, Undo, Redo, Start over, Best calendar and reloads. After each step the desk, cards, reach, dead ends, buttons and save agreed with it. That took in 473 clearings, and 115 that a pin or the sky refused.
- Finished every world in its fewest decrees, and checked its markers and its tablet. Opened a saved picture.
- Double clicks, C with modifiers, a 360-pixel phone, clearing in two tabs, and full storage.
- Saves that were cut short, doubled, nested, or held huge numbers or odd text. Of 63,000 changes of one character in an entry of a three-world save, none cost another world anything.

### Bug: a save with a damaged name loses every world, and the desk doesn't say so

**Input.** Put this in local storage as `progress`, and open the page. It's a good save with one letter changed, in `records`.

    {"last_world":2,"recordz":[[1,{"best":2}],[2,{"best":6}]]}

**Right answer.** The desk says, "Some of your saved progress couldn’t be read.", and the next save sets the text aside as `progress.unread`. README.md, under "What's saved", promises both for an entry that can't be read, a last world that can't be read, and text that isn't a save at all.

**What it did.** It opened World 2 with the usual greeting, and no seals anywhere. With `records`, World 1 has three and World 2 has two. The next move replaced the save, and there was no `progress.unread`. The old text was left only in `progress.replaced`, which neither the page nor README.md mentions.

These are just as silent:
- The same change in a save that the page wrote, which loses its calendars too.
- `{"score":10}`, which isn't a save at all.
- `"monthz"` for one entry's `"months"`, which loses that world's present calendar and pins.
- `"last_worlx"` for `"last_world"`, which opens World 1.

### For the owner to decide

Each of these looks deliberate, but could cost a keeper something.

1. **Should a save that's cut short keep its whole entries?** Without just its last `}`, a save of three finished worlds opened with none of them. The desk does say so, and the text is set aside.
2. **Should the desk say when a present calendar doesn't fit its world?** Lengthen Thaw I twice in World 2, and change the save's `"days":12` to `"days":13`. The world opens with 0 decrees and no message, and the next move overwrites the calendar with no copy kept. README.md lists this silence only for a best calendar.
3. **May damage to an entry's number cost another world its seals?** With World 9's entry ahead of a finished World 2's, change `[9,` to `[2,`. World 2 loses its calendar and its three seals, with the message. And if there's no entry for World 3, changing a finished World 13's `[13,` to `[3,` takes its seals and gives World 3 one, with no message.
4. **Should pins refuse a clearing that wouldn't move them?** In World 1, lengthen Thaw I, shorten Reed I, pin Night of Lanterns II, and clear from Thaw I. It's refused, though the festival would stay on its day. This goes with README.md's open question.
5. **Is it all right that the sky can refuse a clearing?** In World 1, shorten Frost II twice, put leap months after Thaw I, Reed I and Sheaf I, and clear from Frost I. It's refused, so an earlier month has to give up days first. The ticket names no refusal.

The limit on two tabs, which the owner has accepted, is as README.md says. Of two moves in the same instant, one was lost 9 times in 10. None was lost when they were about 5 ms or more apart.

## 2027-01-08, of f67b152

Two small bugs. One comes up in ordinary play on a phone, and the other takes a damaged save and full storage together. The code hasn't changed since the review above, so its bug and its questions still stand.

### What I tried

All in Chromium on the built page, in places that the review above left out. These went right, apart from what's listed below.

- Touch, the zoomed spiral, repeated presses on one spot, windows from 320×230 to 2560×1300, and a processor slowed six times.
- Held keys, Caps Lock, keys behind each dialog, and keys after the focused button is disabled.
- A tab that comes back by Back or from being frozen, and a tablet that's open while another tab plays. Storage that's blocked, cleared or damaged during play, or full and then freed.
- Saves of twenty worlds each, played in the builds of 324208b and 338b21a, and those builds left open beside this one. The calendars and seals came through.
- Every day's drawn moon, season and market in all sixty worlds, beside a separately written sky. No marker was covered at its middle in a plain, a best or an all-short calendar.
- Saved the tablets of sixty finishes that use as many decrees as they can. Each file is well formed, and no text overlaps.

### Bug 1: on a phone, tapping Undo twice from a finish presses Start over or Best calendar

**Input.** On a 360×740 or 390×844 phone with nothing saved, lengthen Thaw I and shorten Reed I, which finishes World 1. Tap Undo. About a second later, tap the same spot again.

**Right answer.** A second Undo: 0 decrees, and two moves to redo. Tapping Undo several times is how a keeper steps back, and it shouldn't make a new move.

**What it did.** The first tap took away "Receive your tablet", and other buttons moved up under the finger.
- From the middle of Undo, the second tap pressed Best calendar: "Your best calendar is restored." More taps went back and forth between 1 and 2 decrees, and never got to 0.
- From 10 pixels higher, it pressed Start over: "Every decree is repealed."
- The other way round, two taps on Best calendar from an unfinished calendar restored it, and then pressed Start over.

The stray move can be undone, but it costs whatever there was to redo. Taps less than half a second apart didn't do this: the second was ignored. On a wide screen, clicking Undo back through a finish opens the tablet instead of undoing.

### Bug 2: with storage full, a damaged save is overwritten and no copy is kept

**Input.** Finish World 1 as above, run this in the console, reload, and lengthen Thaw I.

    localStorage.progress = localStorage.progress.replace('"best":2', '"best":x')
    for (let n = 1 << 22, i = 0; n; ) try { localStorage.setItem("f" + i++, "x".repeat(n)) } catch { n >>= 1 }

**Right answer.** The old text survives. README.md says that the next save "sets the old text aside as `progress.unread`". If there's no room for that, the page should leave the old text alone and say that it couldn't save, as it does when storage is full and the save is cut short.

**What it did.** It gave the message on opening, and then saved the move over the old text, with no notice. There was no `progress.unread` or `progress.replaced`, so the best calendar, which was whole in that text, was gone for good. Without the second line, both copies are made.

### For the owner to decide

1. **Should the page keep saying that it isn't saving?** Fill storage, make a move, and dismiss "Your changes couldn't be saved on this device." Later moves fail with no notice. Freeing storage mends that, unless another tab saves first. Then the first tab still saved nothing, though there was room, and its three-seal finish was gone after a reload.
2. **Should a finish outlast a crash of the browser?** I killed Chromium ten seconds after finishing World 1, and it reopened with 1 decree. An ordinary quit lost nothing. README.md doesn't give this limit.
3. **Should a reload keep a tab in its world?** Play World 1 in one tab, visit World 2 in another, make a move in the first, and reload it. It opens World 2. Nothing is lost.
4. **Should the desk stay on top in a short window?** It covers 208 of the 300 pixels of a phone on its side. At 320×230, which is a 1280-pixel screen at 400% zoom, it covers the window, and 8 of World 6's 16 festival buttons can't be scrolled into view.
5. **Should the keys work on a keyboard that isn't Latin?** With a Russian layout's key events, the W key does nothing. The buttons still work.
6. **Is the wait for Worlds all right on a slow phone?** With all sixty worlds left unfinished, it took 0.8 s, as README.md says, and 5 s with the processor slowed six times.
