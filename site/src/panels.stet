// What lies over the picture: the keyboard's ring, the ledger, the buttons and the guide.
import icons { Icon }
import shading { Vec2 }
import widgets/dialog
import widgets/shortcuts
import ./commands { Command }
import ./readout { Readout }
import ./sinkhole { stage }
import ./tools { ToolButton }

// A viewBox fits the stage into the window just as the camera does.
pub view RingMark(at: Vec2) {
  <svg class="ring" viewBox="0 0 {stage.size.x} {stage.size.y}" aria-hidden="true">
    <circle cx="{at.x - stage.top_left.x}" cy="{at.y - stage.top_left.y}" r="1.6"/>
  </svg>
}

pub view Accounts(readout: Readout) {
  ledger = readout.ledger

  <header class="accounts">
    <h1>"Sap Follows the Sun"</h1>
    <dl class="ledger" aria-label="Grains of sugar">
      <div><dt>"sugar made"</dt><dd>{ledger.made.with_commas()}</dd></div>
      <div><dt>"moving"</dt><dd>{ledger.moving.with_commas()}</dd></div>
      <div><dt>"stored"</dt><dd>{ledger.stored.with_commas()}</dd></div>
      <div><dt>"used"</dt><dd>{ledger.used.with_commas()}</dd></div>
    </dl>
    <p class="roles">
      "Leaves: {readout.feeders.with_noun("feeder", "feeders")}, "
      {readout.dependents.with_noun("dependent", "dependents")}
    </p>
  </header>
}

pub view Controls(readout: Readout, on.command: Command, on.save) {
  var shows_guide = false

  <aside class="controls">
    <div class="buttons">
      <button
        class="ghost small"
        aria-pressed={readout.is_sun_held}
        on.click={on.command(:hold_sun)}
      >
        <Icon name={icons.pin}/>"Hold the sun"
      </button>
      <button class="ghost small" on.click={on.command(:skip)}>
        if readout.skips_to_night {
          <Icon name={icons.moon}/>"Skip to night"
        } else {
          <Icon name={icons.sunrise}/>"Skip to morning"
        }
      </button>
      <div class="trio">
        <button class="ghost small" aria-pressed={readout.is_paused} on.click={on.command(:pause)}>
          <Icon name={icons.pause}/>"Pause"
        </button>
        <button class="ghost small" on.click={on.command(:step)}>
          <Icon name={icons.step_forward}/>"Step"
        </button>
        <ToolButton
          id="cut-graft"
          is_in_hand={readout.tool == :knife}
          on.toggle={on.command(:cut_graft)}
        >
          <Icon name={icons.scissors}/>"Cut a graft"
        </ToolButton>
      </div>
      <ToolButton
        id="add-gauge"
        is_in_hand={readout.tool == :gauge}
        on.toggle={on.command(:add_gauge)}
      >
        <Icon name={icons.gauge}/>"Add a gauge"
      </ToolButton>
      <button class="ghost small" on.click={on.save()}>
        <Icon name={icons.download}/>"Save readings"
      </button>
      <button class="ghost small" on.click={on.command(:start_over)}>
        <Icon name={icons.rotate_ccw}/>"Start over"
      </button>
      <button class="ghost small" on.click={@shows_guide = true}>
        <Icon name={icons.book_open}/>"How it works"
      </button>
    </div>
    <ul class="legend">
      <li class="inward">"Sap running toward the base"</li>
      <li class="outward">"Sap running toward the tips"</li>
      <li class="grafted">"A graft"</li>
    </ul>
  </aside>
  if @shows_guide { <Guide on.close={@shows_guide = false}/> }
}

view Guide(on.close) {
  <dialog.Dialog aria-label="Guide" on.close={on.close()}>
    <div class="stack">
      // Without this, the focus would start on the last button, and scroll a short window to it.
      <h2 tabindex="-1" autofocus>"Sap runs both ways"</h2>
      <p>
        "A lit leaf makes sugar, which draws in water and raises the pressure in its veins. "
        "Shaded leaves, roots and fruit use sugar up, which lowers theirs. "
        "Sap just runs from high pressure to low, so it turns around as the beam moves on. "
        "Tubers bank the surplus, and give it back when their own veins run low."
      </p>
      <h3>"Gauges"</h3>
      <p>
        "Press Add a gauge, and then click a stem or a graft. You can have three. "
        "Each counts the grains that pass its stem's middle either way, and shows the pressure at "
        "both ends. A tuber's vein is low below 6.50. "
        "Five grains in a row set a gauge's direction, and each change of direction is a turn. "
        "On a graft, forward is the way that you dragged it."
      </p>
      <p>
        "The chart has a bar for each second: amber up toward the base, and teal down toward the "
        "tips. Pause to read it, Step to go on by a second, and Save readings for a spreadsheet. "
        "Start over keeps a pause, so you can repeat an experiment exactly."
      </p>
      <h3>"Cutting a graft"</h3>
      <p>
        "Press Cut a graft, and then click one. It comes off with its twine and any clip, and the "
        "grains in it run out at the end where the pressure is lower. Each chart marks the cut. "
        "If it has a gauge, remove that first, and if grains are caught in its pinch, let it go. "
        "The vine's own stems can't be cut."
      </p>
      <h3>"Things to try"</h3>
      <ul>
        <li>"Drag the beam from side to side, and watch the trunk reverse."</li>
        <li>"Hold the sun on one cane, and grow fruit of a single color."</li>
        <li>"Pinch a shaded cane till it wilts, and then save it with a graft."</li>
        <li>"Cut that graft off, and watch the cane wilt again."</li>
        <li>"Pinch off all four tubers, and see how the vine bears the night."</li>
        <li>
          "Pause, start over, and put a gauge on the trunk, just left of the base. "
          "Step ten seconds, pinch the trunk, and step twenty more. "
          "From the two pressures, which way will the sap run when you let go? Try it."
        </li>
      </ul>
      <shortcuts.Sheet commands={commands.key_bindings()}/>
      <button class="primary" on.click={on.close()}>"Back to the vine"</button>
    </div>
  </dialog.Dialog>
}
