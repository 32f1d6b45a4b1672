// A game in which the player rides a mail relay, and changes horses without stopping.
import ./stage { Stage }

view Page() {
  <main class="game light">
    <Stage/>
  </main>
}
