import widgets/dialog { Dialog }
import ./archive
import ./astronomer
import ./atlas { WorldNumber, fewest_at, near_worlds, world_count }
import ./game
import ./seals { Seals }

pub view WorldPicker(on.close) {
  <Dialog class="picker" aria-label="The sixty worlds" on.close={on.close()}>
    <header>
      <h2>"The sixty worlds"</h2>
      <button class="ghost" on.click={on.close()}>"Close"</button>
    </header>
    <div class="near">
      for number in 1..=near_worlds.size { <WorldButton number={number} on.visit={on.close()}/> }
    </div>
    <h3>"Farther out"</h3>
    <div class="far">
      for number in near_worlds.size + 1..=world_count {
        <WorldButton number={number} on.visit={on.close()}/>
      }
    </div>
  </Dialog>
}

view WorldButton(number: WorldNumber, on.visit) {
  <button
    class="plain world"
    data-world={number}
    aria-current={if number == game.number { "true" }}
    on.click={
      game.visit(number)
      on.visit()
    }
  >
    <span>
      <span class="sr-only">"World "</span>
      <b>{number}</b>
      if near_worlds.get(number - 1) is some(world) { " {world.name}" }
    </span>
    if archive.progress.best_result(number) is some(best) {
      <small><Seals count={astronomer.seals(best, fewest_at(number))}/></small>
    }
  </button>
}
