# Reviews

## 2027-01-08, of e5495c4

One bug, which takes a damaged save. I found none in play.

### What I tried

All in Chromium on the built page, apart from the changes of one character.

- About 20,000 random keys and clicks across all sixty worlds, beside a separately written model: decrees, clearing, pins, hints, Undo, Redo, Start over, Best calendar and reloads. After each step the desk, cards, reach, dead ends, buttons and save agreed with it. That took in 473 clearings, and 115 that a pin or the sky refused.
- Finished every world in its fewest decrees, and checked its markers and its tablet. Opened a saved picture.
- Double clicks, C with modifiers, a 360-pixel phone, clearing in two tabs, and full storage.
- Saves that were cut short, doubled, nested, or held huge numbers or odd text. Of 63,000 changes of one character in an entry of a three-world save, none cost another world anything.

### Bug: a save with a damaged name loses every world, and the desk doesn't say so

**Input.** Put this in local storage as `progress`, and open the page. It's a good save with one letter changed, in `records`.

    {"last_world":2,"recordz":[[1,{"best":2}],[2,{"best":6}]]}

**Right answer.** The desk says, "Some of your saved progress couldn’t be read.", and the next save sets the text aside as `progress.unread`. README.md, under "What's saved", promises both for an entry that can't be read, a last world that can't be read, and text that isn't a save at all.

**What it did.** It opened World 2 with the usual greeting, and no seals anywhere. With `records`, World 1 has three and World 2 has two. The next move replaced the save, and there was no `progress.unread`. The old text was left only in `progress.replaced`, which neither the page nor README.md mentions.

These are just as silent:
- The same change in a save that the page wrote, which loses its calendars too.
- `{"score":10}`, which isn't a save at all.
- `"monthz"` for one entry's `"months"`, which loses that world's present calendar and pins.
- `"last_worlx"` for `"last_world"`, which opens World 1.

### For the owner to decide

Each of these looks deliberate, but could cost a keeper something.

1. **Should a save that's cut short keep its whole entries?** Without just its last `}`, a save of three finished worlds opened with none of them. The desk does say so, and the text is set aside.
2. **Should the desk say when a present calendar doesn't fit its world?** Lengthen Thaw I twice in World 2, and change the save's `"days":12` to `"days":13`. The world opens with 0 decrees and no message, and the next move overwrites the calendar with no copy kept. README.md lists this silence only for a best calendar.
3. **May damage to an entry's number cost another world its seals?** With World 9's entry ahead of a finished World 2's, change `[9,` to `[2,`. World 2 loses its calendar and its three seals, with the message. And if there's no entry for World 3, changing a finished World 13's `[13,` to `[3,` takes its seals and gives World 3 one, with no message.
4. **Should pins refuse a clearing that wouldn't move them?** In World 1, lengthen Thaw I, shorten Reed I, pin Night of Lanterns II, and clear from Thaw I. It's refused, though the festival would stay on its day. This goes with README.md's open question.
5. **Is it all right that the sky can refuse a clearing?** In World 1, shorten Frost II twice, put leap months after Thaw I, Reed I and Sheaf I, and clear from Frost I. It's refused, so an earlier month has to give up days first. The ticket names no refusal.

The limit on two tabs, which the owner has accepted, is as README.md says. Of two moves in the same instant, one was lost 9 times in 10. None was lost when they were about 5 ms or more apart.
