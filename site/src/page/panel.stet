// The oven's front panel: its display and its buttons.
import icons { Icon }
import ../rules/meal
import ../rules/oven { Power }
import ../rules/tools { Tool }
import ../rules/verdict
import ./game
import ./gauges { LidGauge }
import ./readout { clock, degrees }

pub view Display() {
  <section class="display" aria-label="Display">
    <p class="clock">
      <span role="timer">{clock(game.shown.seconds)}</span>
      <small>"par {clock(game.shown.dish.par_seconds)}"</small>
    </p>
    <p class="state state-{game.shown.status.name}">{game.shown.status.label}</p>
    <dl>
      <div class.cold={game.shown.coldest < meal.hot_enough}>
        <dt>"Coldest"</dt>
        <dd>{degrees(game.shown.coldest)}</dd>
      </div>
      <div class.hot={game.shown.hottest >= 950}>
        <dt>"Hottest"</dt>
        <dd>{degrees(game.shown.hottest)}</dd>
      </div>
      <div class.hot={game.shown.dried_percent > verdict.most_dried_percent}>
        <dt>"Dried out"</dt>
        <dd>"{game.shown.dried_percent}%"</dd>
      </div>
    </dl>
  </section>
}

pub view PowerButtons() {
  <fieldset class="choices" disabled={game.shown.verdict is not none}>
    <legend>"Power"</legend>
    for power in Power.all {
      <button aria-pressed={game.shown.power == power} on.click={game.order(:set_power(power))}>
        <span class="duty" aria-hidden="true"><i style.width="{power.percent}%"></i></span>
        {power.label}
      </button>
    }
  </fieldset>
}

fn icon_for(tool: Tool) -> icons.Drawing {
  match tool {
    :spread => icons.expand
    :dig => icons.shovel
    :stir => icons.refresh_cw
    :heap => icons.shrink
  }
}

table advice_on(tool: Tool) -> Str {
  :spread => "Drag outward to flatten the food. Thin food has no middle to hide in."
  :dig    => "Hold to dig a hole. It lets the waves in behind the outer food."
  :stir   => "Drag from hot to cold to fold them together."
  :heap   => "Hold to gather food up. A heap keeps its warmth."
}

pub view ToolButtons() {
  <fieldset class="choices" disabled={game.shown.verdict is not none}>
    <legend>"Tool"</legend>
    for tool in Tool.all {
      <button aria-pressed={game.shown.tool == tool} on.click={game.order(:pick(tool))}>
        <Icon name={icon_for(tool)}/>
        {tool.label}
      </button>
    }
    <p class="advice">{advice_on(game.shown.tool)}</p>
  </fieldset>
}

pub view Switches() {
  <div class="switches">
    <Switch label="Heat map" is_on={game.shows_heat} on.flip={game.toggle_heat()}/>
    <Switch
      label="Turntable"
      is_on={game.shown.has_turntable}
      on.flip={game.order(:set_turntable(not game.shown.has_turntable))}
    />
    <Switch label="Hurry" is_on={game.is_hurrying} on.flip={game.toggle_hurry()}/>
    <Switch label="Auto cook" is_on={game.cook is not none} on.flip={game.toggle_cook()}/>
    <div class="lid">
      <Switch
        label="Lid"
        is_on={game.shown.has_lid}
        is_disabled={game.shown.verdict is not none}
        on.flip={game.order(:flip_lid)}
      />
      if game.shown.has_lid { <LidGauge/> }
    </div>
  </div>
}

view Switch(label: Str, is_on: Bool, is_disabled: Bool = false, on.flip) {
  <button class="switch" aria-pressed={is_on} disabled={is_disabled} on.click={on.flip()}>
    {label}
  </button>
}
