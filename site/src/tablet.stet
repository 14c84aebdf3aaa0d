// The finished calendar, as a clay tablet with a row for each year. It's styled by attributes
// alone, so that it looks the same once it's saved as a file.
import ./calendar { Calendar }
import ./clay { Pressed, Slab }
import ./cuneiform { wedges }
import ./emblems { FeastEmblem }
import ./words
import ./world { Festival, World }

const width = 820
const margin = 62
const months_left = 112
const months_right = width - margin
const rows_top = 128
const row_height = 96
const legend_line = 25

data Entry { name: Text, days: Int, is_decreed: Bool, festival: Festival? = none }

fn entries(world: World, calendar: Calendar, year: Int) -> List<Entry> {
  var row = List<Entry>()
  for place in 0..world.months_a_year {
    month = calendar.months[year * world.months_a_year + place]
    row.push(Entry {
      name: words.month_name(world, place),
      days: month.days,
      is_decreed: month.days != world.month_days,
      festival: world.festivals.first_where(it => it.month == place and it.is_held_in(year)),
    })

    if month.has_leap() {
      row.push(Entry { name: "Leap", days: month.leap_days, is_decreed: true })
    }
  }

  row
}

pub view Tablet(world: World, calendar: Calendar, seals: Int) {
  rows_bottom = rows_top + world.years * row_height
  foot_height = max(world.festivals.size, 2) * legend_line + 24
  height = rows_bottom + foot_height + 46

  <svg
    id="tablet"
    viewBox="0 0 {width} {height}"
    role="group"
    aria-label="The calendar, on a clay tablet"
    font-family="Palatino, Georgia, 'Liberation Serif', serif"
    font-size="17"
    text-anchor="middle"
  >
    <Slab width={width} height={height}/>
    <Pressed>
      <text x={width / 2} y="78" font-size="34" font-weight="700" letter-spacing="3">
        {world.name.upper_ascii()}
      </text>
      <text class="summary" x={width / 2} y="108" font-size="19" font-style="italic">
        "{calendar.day_count()} days, measured out by {words.decrees(calendar.decree_count())}"
      </text>
      for year in 0..world.years {
        <YearRow year={year} row={entries(world, calendar, year)}/>
      }
      <g transform="translate(0 {rows_bottom})">
        <Rule path="M{margin} 0H{months_right}"/>
        <Legend festivals={world.festivals}/>
        for seal in 0..seals {
          <Seal x={months_right - 28 - seal * 60} y={foot_height / 2 + 2}/>
        }
      </g>
    </Pressed>
  </svg>
}

view Rule(path: Str) {
  <path d={path} stroke="currentColor" stroke-opacity="0.7" stroke-width="1.6"/>
}

view YearRow(year: Int, row: List<Entry>) {
  cell_width = F64(months_right - months_left) / F64(row.size)

  <g data-year={year} transform="translate(0 {rows_top + year * row_height})">
    <Rule path="M{margin} 0H{months_right}"/>
    <text x={(margin + months_left) / 2} y="56" font-size="24" font-weight="700">
      {words.year_numeral(year)}
    </text>
    for place, entry in row key place {
      <g transform="translate({F64(months_left) + F64(place) * cell_width} 0)">
        <Rule path="M0 0V{row_height}"/>
        <Cell entry={entry} middle={cell_width / 2.0}/>
      </g>
    }
  </g>
}

// Red ochre is rubbed into the months that a decree has touched.
view Cell(entry: Entry, middle: F64) {
  <g
    class.decreed={entry.is_decreed}
    transform="translate({middle} 0)"
    fill={if entry.is_decreed { "#931c0a" } else { "currentColor" }}
  >
    <text class="entry" y="23" font-weight={if entry.is_decreed { 700 } else { 400 }}>
      "{entry.name} {entry.days}"
    </text>
    <g transform="translate(0 33)">
      for index, wedge in wedges(entry.days) key index { <path class="wedge" d={wedge.outline()}/> }
    </g>
  </g>
  if entry.festival is some(festival) {
    <g transform="translate({middle - 15.0} 79)">
      <FeastEmblem feast={festival.feast} size={19.0}/>
      <text class="feast-day" x="14" y="5" font-size="15" text-anchor="start">
        {words.ordinal(festival.day)}
      </text>
    </g>
  }
}

view Legend(festivals: [Festival]) {
  for line, festival in festivals key line {
    <g transform="translate({margin + 24} {26 + line * legend_line})">
      <FeastEmblem feast={festival.feast} size={19.0}/>
      <text class="legend" x="20" y="6" text-anchor="start">
        "{festival.feast.title}: {festival.needs.map(words.need_name).join(", ")}"
      </text>
    </g>
  }
}

// The eight-pointed star that stood for heaven.
view Seal(x: Int, y: Int) {
  <g class="stamp" transform="translate({x} {y})" fill="#931c0a">
    <circle r="25" fill="none" stroke="#931c0a" stroke-width="2.5"/>
    for point in 0..8 {
      <path d="M0 -3L4 -10L0 -21L-4 -10Z" transform="rotate({point * 45})"/>
    }
  </g>
}
