// The keeper's desk, where decrees are made, festivals are pinned and the news is given.
import icons { Icon }
import ./calendar { Act, Decree }
import ./game
import ./words

pub view Desk() {
  month = game.calendar.months.get(game.month) else return

  <section class="desk" aria-label="Decrees">
    <div class="chooser">
      <button
        class="plain step"
        aria-label="Earlier month"
        disabled={game.month == 0}
        on.click={game.choose_month(game.month - 1)}
      >
        <Icon name={icons.chevron_left}/>
      </button>
      <h3>
        {words.month_title(game.world, game.month)}
        <small>
          " {month.days} days"
          if month.has_leap() { ", then a leap month" }
        </small>
      </h3>
      <button
        class="plain step"
        aria-label="Later month"
        disabled={game.month == game.calendar.months.size - 1}
        on.click={game.choose_month(game.month + 1)}
      >
        <Icon name={icons.chevron_right}/>
      </button>
    </div>
    <div class="acts">
      <ActButton act={:shorten}/>
      <ActButton act={:lengthen}/>
      <ActButton act={if month.has_leap() { :strike_leap } else { :insert_leap }}/>
    </div>
    <Watched/>
    <p class="news" role="status">
      if game.news.is_empty() { {words.greeting} } else { {game.news} }
    </p>
  </section>
}

table act_label(act: Act) -> Str {
  :shorten     => "Shorten"
  :lengthen    => "Lengthen"
  :insert_leap => "Leap month"
  :strike_leap => "Strike leap"
}

// A decree that would be refused can still be pressed, so that the keeper is told why.
view ActButton(act: Act) {
  slide = game.calendar.custom.slide(act)

  <button
    class="plain act"
    class.refused={game.position.obstacle(Decree { act, month: game.month }) is not none}
    aria-label={act_label(act)}
    on.click={game.proclaim(act)}
  >
    {act_label(act)}
    <small>
      if slide < 0 { "−" } else { "+" } {words.days(slide.abs())}
    </small>
  </button>
}

// The festival that the keeper is looking at. Like a decree, a refused pin can still be pressed.
view Watched() {
  verdict = game.verdicts.get(game.watched) else return
  is_pinned = game.position.pins.has(verdict.occasion)

  <div class="watched">
    <p aria-live="polite" aria-atomic="true">
      <b>{words.occasion_title(verdict.occasion)}</b>
      <span class="reach">{words.reach_report(game.reach, verdict.day)}</span>
    </p>
    <button
      class="plain act pin"
      class.refused={not verdict.is_kept()}
      on.click={game.toggle_pin()}
    >
      <Icon name={if is_pinned { icons.pin_off } else { icons.pin }}/>
      if is_pinned { "Unpin" } else { "Pin" }
    </button>
  </div>
}
