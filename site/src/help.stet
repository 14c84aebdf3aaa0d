// The dialog that Rules opens.
import widgets/dialog { Dialog }
import widgets/shortcuts
import ./keys

pub view Help(on.close) {
  <Dialog class="help" aria-label="How to play" on.close={on.close()}>
    <header>
      <h2>"How to play"</h2>
      <button class="ghost" on.click={on.close()}>"Close"</button>
    </header>
    <p>
      <strong>"Time winds outward, clockwise. "</strong>
      "Each dark tile is a day, with its moon and its season. A pink awning marks a market. "
      "None of that ever moves."
    </p>
    <p>
      <strong>"The clay months are yours. "</strong>
      "A decree adds a day to the end of a month, takes one away, or puts a leap month after it. "
      "Every later date slides, and the festivals with them. A month can gain or lose two days."
    </p>
    <p>
      <strong>"Keep every festival. "</strong>
      "Pick one, and the days that would suit it are edged in gold. "
      "If it’s marked +2, it’s two days early, so add two days to the months before its own. "
      "The nearest gold day may be out of reach, and another will do as well. "
      "Those that decrees can still reach are bright, and the rest are faint and dashed. "
      "The desk gives the nearest within reach on each side."
    </p>
    <p>
      <strong>"Pin what you’ve settled. "</strong>
      "A kept festival can be pinned to its day, for that year alone and at no cost. "
      "The months before its own are then baked, and take no decree until you unpin it. "
      "Start over and Best calendar pull every pin, and Undo puts them back."
    </p>
    <p>
      <strong>"Watch for dead ends. "</strong>
      "A line by the tally says how few decrees your pins still allow, or from which pin on "
      "there’s no way to finish. Hints always lead to the world’s fewest, "
      "so the astronomer may ask you to unpin."
    </p>
    <p>
      <strong>"Keep the good part. "</strong>
      "Clear from here, or the key C, repeals the decrees in the chosen month and every later one. "
      "One Undo brings them back. It pulls no pin, and is refused if it would change a baked month, "
      "or run the calendar off the charted sky."
    </p>
    <p>
      <strong>"Use few decrees. "</strong>
      "One that you reverse costs nothing. Your tablet has three seals for the fewest possible, "
      "and two if you come within two."
    </p>
    <shortcuts.Sheet class="keys" commands={keys.commands}/>
  </Dialog>
}
