import widgets/tooltips { Tooltips }
import ./desk { Desk, Tools }
import ./festivals { Festivals, Tally }
import ./game
import ./wheel { Wheel }

view Page() {
  <div class="page dark">
    <header class="masthead"><h1>"Measuring Out the Months"</h1></header>
    <main>
      <hgroup class="intro">
        <h2><small>"World {game.number}"</small>" {game.world.name}"</h2>
        <p>{game.world.story}</p>
      </hgroup>
      <div class="stage"><Wheel key={game.number}/></div>
      <Desk/>
      <Tools/>
      <Tally/>
      <Festivals/>
    </main>
    <Tooltips/>
  </div>
}
