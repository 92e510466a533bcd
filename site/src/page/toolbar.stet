// The tools along the bottom of the window.
import icons { Icon }
import ../pond/bucket { Bucket }
import ../rules/looks { Build, Coat }
import ./controls { Tool }
import ./folds { FoldButton }
import ./touches

table hint_for(tool: Tool) -> Str {
  :pour   => "Hold on the water to pour in fish."
  :lead   => "Hold and drag, and the pike will circle your hand."
  :feed   => "Scatter food. The pike will go home, and the shoals will mingle."
  :follow => "Touch a fish to see how it chooses, or drag it to another shoal."
}

pub view Toolbar(is_full: Bool) {
  <footer class="toolbar">
    if controls.chosen_view == :pike_eyes {
      <p class="hint">"To the pike, the brightest fish are those least like their shoal."</p>
    }
    if is_full and controls.tool == :pour {
      <p class="hint">"The pond is full."</p>
    } else if not touches.used_tools.has(controls.tool) {
      <p class="hint">{hint_for(controls.tool)}</p>
    }
    if controls.tool == :pour { <BucketPicker/> }
    <div class="trays">
      <div class="tray" role="group" aria-label="Tool">
        <ToolButton tool={:pour}><Icon name={icons.paint_bucket}/>"Pour"</ToolButton>
        <ToolButton tool={:lead}><Icon name={icons.fish}/>"Pike"</ToolButton>
        <ToolButton tool={:feed}><Icon name={icons.wheat}/>"Feed"</ToolButton>
        <ToolButton tool={:follow}><Icon name={icons.search}/>"Follow"</ToolButton>
      </div>
      <div class="tray">
        <IconButton
          label="See as the pike does"
          aria-pressed={controls.chosen_view == :pike_eyes}
          on.click={controls.change_view()}
        >
          <Icon name={icons.eye}/>
        </IconButton>
        <IconButton
          label={if controls.is_paused { "Play" } else { "Pause" }}
          on.click={controls.toggle_pause()}
        >
          <Icon name={if controls.is_paused { icons.play } else { icons.pause }}/>
        </IconButton>
        <IconButton label="Empty the pond" on.click={controls.ask_to_restart(:empty)}>
          <Icon name={icons.eraser}/>
        </IconButton>
        <IconButton label="Start again" on.click={controls.ask_to_restart(:stocked)}>
          <Icon name={icons.rotate_ccw}/>
        </IconButton>
        <IconButton label="How it works" on.click={controls.show_help(true)}>
          <Icon name={icons.info}/>
        </IconButton>
      </div>
    </div>
  </footer>
}

view ToolButton(tool: Tool, children: view()) {
  <button class="ghost" aria-pressed={controls.tool == tool} on.click={controls.choose_tool(tool)}>
    children()
  </button>
}

view IconButton(label: Str, children: view(), ...button) {
  <button class="ghost icon" aria-label={label} data-tip={label} ...>children()</button>
}

view BucketPicker() {
  <div class="trays">
    if folds.is_open(:pickers) { <Pickers/> }
    <div class="tray">
      if not folds.is_open(:pickers) { <Chosen bucket={controls.chosen_bucket}/> }
      <FoldButton part={:pickers}/>
    </div>
  </div>
}

view Chosen(bucket: Bucket) {
  <p class="chosen">
    if bucket.coat is some(coat) { <span class="swatch coat-{coat.name}"></span> }
    "{bucket.coat?.label else "Any coat"}, {bucket.build?.name else "any size"}"
  </p>
}

view Pickers() {
  <div class="tray" role="group" aria-label="Coat">
    <BucketButton choice={Bucket { ..controls.chosen_bucket, coat: none }}>"Any coat"</BucketButton>
    for coat in Coat.all {
      <BucketButton
        choice={Bucket { ..controls.chosen_bucket, coat }}
        aria-label={coat.label}
        data-tip="{coat.label}, with {coat.pattern}"
      >
        <span class="swatch coat-{coat.name}"></span>
      </BucketButton>
    }
  </div>
  <div class="tray" role="group" aria-label="Size">
    <BucketButton choice={Bucket { ..controls.chosen_bucket, build: none }}>
      "Any size"
    </BucketButton>
    for build in Build.all {
      <BucketButton choice={Bucket { ..controls.chosen_bucket, build }}>{build.label}</BucketButton>
    }
  </div>
}

view BucketButton(choice: Bucket, children: view(), ...button) {
  <button
    class="ghost small"
    aria-pressed={controls.chosen_bucket == choice}
    on.click={controls.choose_bucket(choice)}
    ...
  >
    children()
  </button>
}
