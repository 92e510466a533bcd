// The dialog that explains the pond.
import widgets/dialog { Dialog }
import widgets/shortcuts
import ./keys

pub view Help(on.close) {
  <Dialog class="help" aria-label="How it works" on.close={on.close()}>
    <div class="stack">
      <header class="row">
        <h2>"How it works"</h2>
        <button class="primary end" on.click={on.close()}>"Back to the pond"</button>
      </header>
      <p>
        "The pike strikes at the fish in its dashed ring that looks least like its own shoal. "
        "The odder that fish is, the likelier it is to be caught."
      </p>
      <p>
        "When shoals meet, each fish weighs the risk of being few against the risk of standing "
        "out, and changes sides if that's safer. Only a frightened fish minds standing out, so "
        "fear sorts the pond, and a quiet meal blends it again."
      </p>
      <h3>"Things to try"</h3>
      <ul>
        <li>"Drop a few gold fish beside a blue ribbon, and follow one."</li>
        <li>
          "Empty the pond. Pour in small and large fish of one coat, and then bring the pike."
        </li>
        <li>"See as the pike does, and watch the pond go dark as it sorts itself."</li>
      </ul>
      <h3>"Keys"</h3>
      <shortcuts.Sheet commands={keys.commands}/>
      <p>"Tab to the water to aim with the arrows, and hold Space to touch it."</p>
    </div>
  </Dialog>
}
