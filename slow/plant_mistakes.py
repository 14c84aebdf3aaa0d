#!/usr/bin/env python3
"""Plants one mistake at a time in a copy of the project, and checks that it's caught.

Run it from the project's top. It takes some minutes, so the gate doesn't. Any arguments choose the
mistakes whose names contain them.
"""
import shutil
import subprocess
import sys
import tempfile
from pathlib import Path


def proof(module, *functions):
    return ["prove", f"site/src/{module}.stet", *functions]


def test(module, title):
    return ["test", f"site/src/{module}.tests", "--only", title]


# Each has a name, a module, the code that's there, the code to put in its place, and a check.
MISTAKES = [
    # The sky and the worlds
    ("the sky changes after ten decrees", "game",
     "live sky = @world.sky()",
     "live sky = if @calendar.decree_count() >= 10 { world_at(2).sky() } else { @world.sky() }",
     test("wheel", "no decree in any month")),
    ("the drawn markets move after ten decrees", "wheel",
     "sky={game.sky}",
     "sky={\n      var drawn = game.sky\n"
     "      if game.calendar.decree_count() >= 10 { drawn.market_days = 7 }\n      drawn\n    }",
     test("wheel", "no decree in any month")),
    ("a fair becomes the lanterns", "far_worlds",
     "[:wool, :fish, :jars]", "[:wool, :fish, :lanterns]",
     test("atlas", "share a month or a feast")),
    ("two fairs change places", "far_worlds",
     "[:wool, :fish, :jars]", "[:fish, :wool, :jars]",
     test("atlas", "people have saves for")),

    # Decrees
    ("decrees for month 17 are ignored", "calendar",
     "_ = next.enact(decree)", "if decree.month != 17 { _ = next.enact(decree) }",
     proof("calendar")),
    ("decrees for month 17 are refused", "calendar",
     ":lengthen if month.days ==", ":lengthen if decree.month == 17 or month.days ==",
     proof("calendar")),
    ("the page drops decrees for month 17", "game",
     "  make_move(@position.after", "  if @month == 17 { return }\n  make_move(@position.after",
     test("wheel", "no decree in any month")),
    ("decrees are refused a day short of the sky's end", "world",
     "charted_days - month_count", "charted_days - 1 - month_count",
     proof("world")),
    ("advice forgets the sky's end", "pins",
     "month }) is none { return true }",
     "month }) is none | some(:limit(:past_the_sky)) { return true }",
     test("play", "an earlier month")),
    ("advice suggests a fixed month", "pins",
     "@obstacle(Decree { ..decree, month })", "@calendar.refusal(Decree { ..decree, month })",
     test("pinning", "never suggested")),
    ("a button has the wrong sign", "desk",
     'if slide < 0 { "−" }', 'if slide > 0 { "−" }',
     test("desk", "each button says")),
    ("the spiral picks out the wrong month", "month_band",
     "aria-pressed={index == game.month}", "aria-pressed={index == 0}",
     test("desk", "each button says")),

    # Festivals
    ("the third year has no festivals", "world",
     "if not festival.is_held_in(year)", "if year == 2 or not festival.is_held_in(year)",
     proof("world")),
    ("the cards skip the third year", "verdict",
     "world.occasions().map(", "world.occasions().filter(it => it.year != 2).map(",
     proof("verdict", "judge_all")),
    ("the tablet skips the third year", "verdict",
     "keeps_all(world.sky(), calendar, occasions)",
     "keeps_all(world.sky(), calendar, occasions.filter(it => it.year != 2))",
     proof("verdict", "is_finished")),
    ("a tie goes to the earlier day", "sky",
     "if @suits(needs, day + distance) {",
     "if @suits(needs, day + distance) and not @suits(needs, day - distance) {",
     proof("sky")),
    ("a card always draws a full moon", "emblems",
     "age={phase.age()}", "age={phase.age() * 0.0 + 0.5}",
     test("festivals", "draws the moon")),
    ("a fourth year's marker is a day late", "markers",
     "F64(date.day - 1)", "F64(date.day - 1 + verdict.occasion.year / 3)",
     test("play", "random moves")),

    # Pins, reach and dead ends
    ("the month just before a pin is free", "pins",
     "@first_pin_after(decree.month)", "@first_pin_after(decree.month + 1)",
     proof("pins")),
    ("a refusal names the latest pin", "pins",
     ".min_by(pin", ".max_by(pin",
     proof("pins")),
    ("a saved pin holds in every year", "progress",
     "year: occasion.year }", "year: occasion.year * 0 }",
     test("pinning", "holds one year")),
    ("reach forgets that later months can be shortened", "reach",
     "(custom.month_days - most_change)", "custom.month_days",
     proof("reach")),
    ("the spiral shows the first festival's reach", "game",
     "days_in_reach(@position, @verdicts[@watched]", "days_in_reach(@position, @verdicts[0]",
     test("play", "a game with pins")),
    ("a dead end names the latest pin", "astronomer",
     "if pin.date.month < culprit.date.month", "if pin.date.month > culprit.date.month",
     proof("astronomer", "outlook")),

    # Clearing
    ("clearing counts months and not decrees", "calendar",
     "@months[first..].sum(month => decrees_between(@custom.plain_month(), month))",
     "@months[first..].count(month => month != @custom.plain_month())",
     proof("calendar", "decree_count", "cleared_from")),
    ("clearing passes the pin just after a decree", "pins",
     "(first + skipped)", "(first + skipped + 1)",
     proof("pins", "obstacle_to_clearing")),
    ("clearing is refused from any fixed month", "pins",
     "(first + skipped)", "(first + skipped * 0)",
     proof("pins", "obstacle_to_clearing")),
    ("clearing can't be undone", "game",
     "make_move(@position.cleared_from", "adopt(@position.cleared_from",
     test("play", "cleared")),
    ("clearing pulls the pins", "game",
     "make_move(@position.cleared_from(@month),", "make_move(Position(@sky, @position.cleared_from(@month).calendar),",
     test("play", "cleared")),
    ("clearing nothing is a move", "game",
     "  if not @has_decrees_to_clear { return }\n", "",
     test("clearing", "nothing to repeal")),

    # The astronomer's search and hints
    ("the search never tries the longest month", "astronomer",
     "..=custom.month_days + most_change", "..custom.month_days + most_change",
     proof("astronomer", "month_choices")),
    ("the search stops short of the horizon", "astronomer",
     "if end > custom.horizon()", "if end >= custom.horizon()",
     proof("astronomer", "extend")),
    ("the search changes the last fixed month", "astronomer",
     "month, index < fixed)", "month, index + 1 < fixed)",
     proof("astronomer", "finished_routes")),
    ("there's never a hint", "astronomer",
     "      if calendar.refusal(decree) is none {",
     "      if calendar.refusal(decree) is none and index > 999 {",
     proof("astronomer", "advice")),
    ("a hint leads away", "astronomer",
     "if to.days < from.days { acts", "if to.days != from.days { acts",
     proof("astronomer", "acts_toward")),
    ("a hint ignores the pins", "astronomer",
     ", fixed: position.fixed_count()))", "))",
     proof("astronomer", "hint")),
    ("a hint to shorten says lengthen", "words",
     ':shorten => "shorten {month}"', ':shorten => "lengthen {month}"',
     test("play", "what the hints say")),

    # Results and the best calendar
    ("a worse finish replaces a better one", "results",
     "min(shown, stated else shown)", "if stated == 99 { 99 } else { shown }",
     test("best_calendar", "seals that were saved")),
    ("a result is one better than was earned", "results",
     "shown = believed(calendar.decree_count(),", "shown = believed(calendar.decree_count() - 1,",
     proof("progress")),
    ("a result just below the fewest is believed", "results",
     "count >= fewest_at(number)", "count >= fewest_at(number) - 1",
     proof("progress")),
    ("a tie replaces the best calendar", "results",
     "rival.decree_count() < kept", "rival.decree_count() <= kept",
     proof("progress")),
    ("an older save's finish is lost at the first move", "results",
     "@keep_finish(number, world, outgoing)", "@keep_finish(number, world, outgoing[..0])",
     proof("progress")),
    ("an unfinished calendar can be the best", "results",
     "if is_finished(world, calendar) {", "if is_finished(world, calendar) or months.size == 17 {",
     proof("progress")),
    ("the best calendar can't be undone", "game",
     "  replace_calendar(best,", "  adopt(Position(@sky, best),",
     test("best_calendar", "whatever two tabs do")),

    # Recording a move
    ("a finished calendar isn't saved", "results",
     "replace(edit @months, next.calendar.months)",
     "if is_finished(world, next.calendar) { copy @months } else { replace(edit @months, next.calendar.months) }",
     proof("progress")),
    ("saving erases another world's months", "results",
     "  edit record =",
     "  if edit @records.get(17) is some(other) { other.months = [] }\n  edit record =",
     proof("progress")),
    ("a move is judged by the first world", "game",
     "(@number, @world, @position,", "(@number, world_at(1), @position,",
     proof("app")),

    # Tabs
    ("a stale calendar is saved over a newer one", "results",
     "!= seen { return false }", "!= seen and number != 17 { return false }",
     proof("progress")),
    ("the page claims to have seen whatever is saved", "archive",
     "world, seen, next)", "world, if seen == next { seen } else { @progress.position(number, world) }, next)",
     test("tabs", "no move replaces")),
    ("any other tab's save clears Undo", "game",
     "if @position != seen {", "if @position != seen or @can_undo {",
     test("tabs", "keeps its moves")),
    ("no other tab's save clears Undo", "game",
     "if @position != seen {", "if @position != seen and not @can_undo {",
     test("tabs", "keeps its moves")),
    ("another tab's pin leaves Undo as it was", "game",
     "if @position != seen {", "if @calendar != seen.calendar {",
     test("tabs", "tabs share pins")),

    # Full storage
    ("a visit forgets that saving has failed", "archive",
     "= number\n  save()", "= number\n  save()\n  @last_save_failed = false",
     test("saving", "whatever two tabs do")),
    ("an unsaved calendar replaces another tab's", "merging",
     "@joined(older, newer,", "@joined(newer, newer,",
     test("saving", "whatever two tabs do")),
    ("an unsaved finish goes with its calendar", "merging",
     "world, best.months)", "world, (if number == 17 { standing.calendar } else { best }).months)",
     proof("progress")),
    ("an unsaved visit outranks a later one", "merging",
     "if newer.last_world == older.last_world {", "if @last_world != older.last_world {",
     test("saving", "visit")),

    # Damaged saves
    ("an unknown name isn't damage", "salvage",
     "decode_strict<Progress>(text)", "decode_strict<Progress>(text, ignores_unknown_names: true)",
     test("salvage", "whichever character")),
    ("a repeated name in one entry costs them all", "salvage",
     "allow_duplicates: true", "allow_duplicates: false",
     test("salvage", "laid out by hand")),
    ("a calendar that doesn't fit costs its seals", "salvage",
     "{ record } else { Record { ..record, months: [] } }\n  }", "{ record } else { Record {} }\n  }",
     proof("salvage")),
    ("a visit saves over damaged text", "archive",
     "if old_text is some(text) and", "if progress.last_world != 5 and old_text is some(text) and",
     test("salvage", "no damage to one entry")),
    ("a damaged save is overwritten with no copy", "archive",
     "unread_key, text) { return none }", "unread_key, text) and text.size > 9999 { return none }",
     proof("archive")),

    # Layout
    ("the tablet's button is above the tools", "app",
     "      <Tools/>", "      if game.is_won { <Reward/> }\n      <Tools/>",
     test("layout", "same spot")),
]


def stet(folder, arguments):
    return subprocess.run(["stet", *arguments], cwd=folder, capture_output=True).returncode


def plant(folder, module, right, wrong, check):
    path = folder / "site/src" / f"{module}.stet"
    source = path.read_text()
    if source.count(right) != 1:
        return "CAN'T BE PLANTED"
    if stet(folder, check) != 0:
        return "FAILS WITHOUT IT"

    path.write_text(source.replace(right, wrong))
    try:
        if stet(folder, ["check"]) != 0:
            return "DOESN'T COMPILE"
        return "MISSED" if stet(folder, check) == 0 else "caught"
    finally:
        path.write_text(source)


def main(words):
    outcomes = []
    with tempfile.TemporaryDirectory() as scratch:
        folder = Path(scratch)
        for name in subprocess.check_output(["git", "ls-files"], text=True).splitlines():
            (folder / name).parent.mkdir(parents=True, exist_ok=True)
            shutil.copy(name, folder / name)

        for name, module, right, wrong, check in MISTAKES:
            if not words or any(word in name for word in words):
                outcomes.append(plant(folder, module, right, wrong, check))
                print(f"{outcomes[-1]}: {name} (stet {check[0]})", flush=True)

    return 0 if set(outcomes) == {"caught"} else 1


sys.exit(main(sys.argv[1:]))
