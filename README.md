# Measuring Out the Months

A puzzle for the browser. You keep the calendar of a new world, whose moon and sun refuse to agree. Its years are drawn as one spiral, with a fixed ribbon of days and a band of clay months that slides along it. Each festival needs a certain moon, season or market day.

Pick a month, and **lengthen** it, **shorten** it or put a **leap month** after it. Every later date slides, which mends one festival and upsets others. Keep them all, and you receive your calendar as a clay tablet, which you can save as a picture. It has three seals if nobody could have used fewer decrees.

There are sixty worlds: six that teach the game, and the rest made from their numbers. **Hint** asks the astronomer, and **Rules** lists the keys. Your calendars are saved in the browser.

    stet run --watch                  # serves the page, and prints its address
    stet prove --thorough
    stet test --thorough --scripts    # a few tests need Chromium

It's written in Stet, whose pages are experimental. It has been tried only in Chromium.

## The rules that it keeps

**Proved,** for every calendar and decree, of calls that don't panic:

- **Days are whole, and numbered without gaps.** Every day from a calendar's first to its last has a date of its own, every date has a day, and the dates run in order.
- **A decree never changes an earlier date.** It works at the end of its month. Every day before that keeps its date, apart from the one that a shortened month gives up. All the later months slide by the same amount, and a decree that's refused changes nothing.
- **A festival is kept exactly when all its needs hold on its day.** Otherwise its distance is to the nearest charted day on which they all do. A list of festivals is passed exactly when each is kept. Which days have which moon, season and market is only tested, and so is listing a world's festivals year by year.
- A hint is never a decree that would be refused.
- Recording a calendar never loses a best result or makes it worse.

**No decree moves the moon or the seasons.** That's kept by construction, and not by a claim: the sky is worked out from the world's number and the day's, and never sees the calendar. A page test checks that the full moons stay where they're drawn.

**Only tested:**

- Each of the sixty worlds can be finished in the number of decrees that it states, and hints get there. That no smaller number will do rests on a search, which is compared with trying every calendar on 48 small worlds.
- No decree can remove a festival's date, in any of the sixty.
- The distance that's shown for each need taken alone, and the counts of decrees and seals.
- All that's drawn, and undo, saving, two tabs at once and fitting a phone.

## Where the brief was silent

- A decree adds a day, takes one away, or inserts a leap month. Only those that still stand are counted, so trying something and reversing it is free. So are hints.
- A month can gain or lose at most two days. At most one leap month follows it, and a leap month's length is fixed by the world.
- The sky is charted for one season past the last year, and no decree may push the calendar beyond that.
- A phase of the moon belongs to the one day during which the moon reaches it.
- "2 days early" points to the nearest day that would do, and to the later one in a tie. That isn't always the cheapest day to aim for, or even one that decrees can reach.

## The code

It's all in site/src, where a view's styles and tests are beside it.

| | |
|-|-|
| Rules, with no vars or views | calendar, sky, world, verdict, astronomer, progress |
| The worlds | atlas, far_worlds |
| State | game, keys |
| The spiral | wheel, sky_chart, month_band, markers, hub, with geometry in spiral and stretch |
| Beside it | app, desk, festivals, help, world_picker |
| The tablet | reward, tablet, clay, cuneiform |
| Shared | words, emblems, moon, seals |

Of Stet's parts it uses the look, icons, dialog, tooltips, shortcuts, zoomable and undo. It leaves out data_table, since the festivals are a few cards of buttons with nothing to sort, and the tablet is a drawing. It leaves out toasts, since every move has news, which reads better in one fixed place on the desk.
