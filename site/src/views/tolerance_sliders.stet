import ../rules/meeting { to_degrees }
import ../rules/tolerances { Tolerances }
import ../state/settings { set_tolerances }

pub view ToleranceSliders() {
  live now = settings.tolerances

  <div class="sliders">
    <Slider
      label="Smallest kink"
      shown="{to_degrees(@now.kink_from).to_fixed(1)}°"
      hint="A slighter break counts as smooth."
      amount={@now.kink_from}
      least={100}
      most={4000}
      step={100}
      on.slide={set_tolerances(Tolerances { ..@now, kink_from: value })}
    />
    <Slider
      label="Smallest corner"
      shown="{to_degrees(@now.corner_from).to_fixed(0)}°"
      hint="A break this large counts as intended."
      amount={@now.corner_from}
      least={5000}
      most={40_000}
      step={1000}
      on.slide={set_tolerances(Tolerances { ..@now, corner_from: value })}
    />
    <Slider
      label="Largest jump in radius"
      shown="{(F64(@now.jump_tenths) / 10.0).to_fixed(1)}×"
      hint="Between two curves that meet in line."
      amount={@now.jump_tenths}
      least={15}
      most={100}
      step={5}
      on.slide={set_tolerances(Tolerances { ..@now, jump_tenths: value })}
    />
    <Slider
      label="Radii that nearly agree"
      shown="{@now.radius_percent}%"
      hint="Rounded corners this close share a group."
      amount={@now.radius_percent}
      least={2}
      most={40}
      step={1}
      on.slide={set_tolerances(Tolerances { ..@now, radius_percent: value })}
    />
    <button class="small" disabled={@now == Tolerances {}} on.click={set_tolerances(Tolerances {})}>
      "Use the usual tolerances"
    </button>
  </div>
}

view Slider(
  label: Str,
  shown: Str,
  hint: Str,
  amount: Int,
  least: Int,
  most: Int,
  step: Int,
  on.slide: Int,
) {
  <div class="slider">
    <b>{label}</b>
    <output>{shown}</output>
    <input
      type="range"
      aria-label={label}
      aria-valuetext={shown}
      min={least}
      max={most}
      step={step}
      value={amount}
      on.input={on.slide(value)}
    />
    <small>{hint}</small>
  </div>
}
