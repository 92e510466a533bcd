// The dialog that explains the pond.
import widgets/dialog { Dialog }
import widgets/shortcuts
import ./keys

pub view Help(on.close) {
  <Dialog class="help" aria-label="How it works" on.close={on.close()}>
    <div class="stack">
      <header class="row">
        <h2>"How it works"</h2>
        <button class="primary end" on.click={on.close()}>"Back to the pond"</button>
      </header>
      <p>
        "The pike marks the fish in its reach that looks least like its own shoal, and stalks it "
        "for a second and a half. The mark moves if it leaves the reach, or an odder fish comes. "
        "Food or an empty reach calls the stalk off."
      </p>
      <p>
        "When the time is up, the pike loses track if two or more other fish in reach have the "
        "mark's coat and size. Otherwise it strikes, and the odder its mark is, the likelier that "
        "fish is to be caught."
      </p>
      <p>
        "When shoals meet, each fish weighs the risk of being few against the risk of standing "
        "out, and changes sides if that's safer. Only a frightened fish minds standing out, so "
        "fear sorts the pond, and a quiet meal blends it again."
      </p>
      <p>
        "With Follow, drag a fish to carry it, and let go beside another shoal, which it joins at "
        "once if that's safer than its own."
      </p>
      <h3>"The record"</h3>
      <p>
        "The panel counts each finished stalk as eaten, got away or lost track, and a bar shows "
        "their shares. A mark "
        <b>"stood out"</b>
        " if its oddness was 20% or more when the time was "
        "up, and otherwise it "<b>"blended in"</b>". A line tells of the latest."
      </p>
      <h3>"The rings"</h3>
      <ul class="rings">
        <li class="reach">"The dashed amber ring is the pike's reach."</li>
        <li class="mark">"The bold green ring is on its mark, and closes as the time runs out."</li>
        <li class="look-alike">
          "Pale blue rings flash on the look-alikes that made it lose track."
        </li>
        <li class="switch coat-coral">
          "A thin ring of a fish's own color spreads from it as it changes sides."
        </li>
        <li class="followed">
          "The thick white ring is on the fish that you follow. The rest of its shoal have dots."
        </li>
        <li class="hand">
          "A small white ring is where you're leading the pike, or aiming by keys."
        </li>
      </ul>
      <h3>"Things to try"</h3>
      <ul>
        <li>"Drop a few gold fish beside a blue ribbon, and follow one."</li>
        <li>
          "Empty the pond. Pour in small and large fish of one coat, and then bring the pike."
        </li>
        <li>"See as the pike does, and watch the pond go dark as it sorts itself."</li>
      </ul>
      <h3>"Keys"</h3>
      <shortcuts.Sheet commands={keys.commands}/>
      <p>"Tab to the water to aim with the arrows, and hold Space to touch it."</p>
    </div>
  </Dialog>
}
