import icons { Icon }
import widgets/tooltips { Tooltips }
import ./desk { Desk, Tools }
import ./festivals { Festivals, Tally }
import ./game
import ./reward { Reward }
import ./wheel { Wheel }
import ./world_picker { WorldPicker }

var is_picking = false

view Page() {
  <div class="page dark">
    <header class="masthead">
      <h1>"Measuring Out the Months"</h1>
      <button class="ghost small" on.click={@is_picking = true}>
        <Icon name={icons.orbit}/>"Worlds"
      </button>
    </header>
    <main>
      <hgroup class="intro">
        <h2><small>"World {game.number}"</small>" {game.world.name}"</h2>
        <p>{game.world.story}</p>
      </hgroup>
      <div class="stage"><Wheel key={game.number}/></div>
      <Desk/>
      <Tools/>
      if game.is_won { <Reward/> }
      <Tally/>
      <Festivals/>
    </main>
    if @is_picking { <WorldPicker on.close={@is_picking = false}/> }
    <Tooltips/>
  </div>
}
