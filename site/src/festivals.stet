// The list of festivals, which says what each needs and how it fares in each year.
import icons { Icon }
import ./emblems { NeedEmblem, feast_icon }
import ./game
import ./verdict { Verdict }
import ./words
import ./world { Festival }

pub view Festivals() {
  <ul class="festivals" aria-label="Festivals">
    for festival in game.world.festivals key festival.feast.name { <Card festival={festival}/> }
  </ul>
}

pub view Tally() {
  <div>
    <p class="tally">
      <span><strong>"{game.kept_count} of {game.verdicts.size}"</strong>" festivals kept"</span>
      <span>
        <strong>{words.decrees(game.calendar.decree_count())}</strong>
        " · it can be done in {game.fewest}"
      </span>
    </p>
    <div aria-live="polite">
      if game.outlook is some(outlook) {
        <p class="outlook" class.dead-end={outlook is :dead_end(_)}>
          {words.outlook_report(outlook)}
        </p>
      }
    </div>
  </div>
}

view Card(festival: Festival) {
  <li>
    <div class="heading">
      <Icon name={feast_icon(festival.feast)}/>
      <h3>
        {festival.feast.title}
        <small>
          " {words.ordinal(festival.day)} of {words.month_name(game.world, festival.month)}"
        </small>
      </h3>
      <span class="needs">
        for index, need in festival.needs key index {
          <span class="need"><NeedEmblem need={need}/>{words.need_name(need)}</span>
        }
      </span>
    </div>
    <div class="years">
      for index, verdict in game.verdicts key index {
        if verdict.occasion.feast == festival.feast { <Year index={index} verdict={verdict}/> }
      }
    </div>
  </li>
}

view Year(index: Int, verdict: Verdict) {
  is_pinned = game.position.pins.has(verdict.occasion)
  standing = words.how_far_off(verdict.gap)

  <button
    class="plain year"
    class.kept={verdict.is_kept()}
    class.pinned={is_pinned}
    aria-label="{words.occasion_title(verdict.occasion)}: {standing}{words.pin_note(is_pinned)}"
    aria-pressed={index == game.watched}
    on.click={game.watch(index)}
  >
    <span class="standing">
      <b>{words.year_numeral(verdict.occasion.year)}</b>
      " {standing}"
      if is_pinned { <Icon name={icons.pin}/> }
    </span>
    if verdict.occasion.needs.size > 1 { <EachNeed verdict={verdict}/> }
  </button>
}

// How far the festival is from each of its needs, taken alone.
view EachNeed(verdict: Verdict) {
  <span class="needs">
    for index, need in verdict.occasion.needs key index {
      gap = verdict.need_gaps[index]
      <span
        class="need part"
        data-tip="For {words.need_name(need)} alone: {words.how_far_off(gap)}"
      >
        <NeedEmblem need={need}/>
        {words.gap_mark(gap)}
      </span>
    }
  </span>
}
