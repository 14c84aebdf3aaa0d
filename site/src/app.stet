import icons { Icon }
import extra/zoomable { Zoomable }
import widgets/shortcuts
import widgets/tooltips { Tooltips }
import ./almanac { Almanac }
import ./archive
import ./atlas { world_at }
import ./desk { Desk }
import ./festivals { Festivals, Tally }
import ./game
import ./help { Help }
import ./keys
import ./progress { Progress }
import ./reward { Reward }
import ./tools { Tools }
import ./wheel { Wheel }
import ./world_picker { WorldPicker }

// Whichever handler saves a calendar, it's judged by the world that it's saved under.
claim before Progress.note(_, number, world, _, _) { world == world_at(number) }

// No handler writes to storage in any other way, so the claims there cover them all.
claim never uses Storage.set except [archive.store]

view Page() {
  var listener = shortcuts.Listener()

  <div
    class="page dark"
    on.keydown={if @listener.press(event, keys.commands) is some(move) { keys.run(move) }}
  >
    <Masthead/>
    <main>
      <hgroup class="intro">
        <h2><small>"World {game.number}"</small>" {game.world.name}"</h2>
        <p>{game.world.story}</p>
      </hgroup>
      <div class="stage"><Zoomable key={game.number} label="The spiral"><Wheel/></Zoomable></div>
      <Tools/>
      // All that a move can resize goes in here, below the tools, so that they keep their places.
      <div class="changing">
        <Desk/>
        if game.is_won { <Reward/> }
        <Tally/>
        <Festivals/>
        <Almanac/>
      </div>
    </main>
    if archive.last_save_failed {
      // The key has a screen reader say it again after each move.
      <p class="unsaved" role="alert" key={archive.save_attempts}>
        "Your changes couldn't be saved on this device."
      </p>
    }
    <Tooltips/>
  </div>
}

view Masthead() {
  var shows_worlds = false
  var shows_help = false

  <header class="masthead">
    <h1>"Measuring Out the Months"</h1>
    <button class="ghost small" on.click={@shows_worlds = true}>
      <Icon name={icons.orbit}/>"Worlds"
    </button>
    <button class="ghost small" on.click={@shows_help = true}>
      <Icon name={icons.book_open}/>"Rules"
    </button>
  </header>
  if @shows_worlds { <WorldPicker on.close={@shows_worlds = false}/> }
  if @shows_help { <Help on.close={@shows_help = false}/> }
}
