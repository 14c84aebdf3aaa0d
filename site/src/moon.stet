import math { tau }

// The lit part of a moon whose radius is 1. It waxes from the right.
pub fn lit_part(age: F64) -> Text {
  is_waxing = age < 0.5
  bulge = (age * tau).cos()
  limb_sweep = if is_waxing { 1 } else { 0 }
  shadow_sweep = if is_waxing == (bulge < 0.0) { 1 } else { 0 }
  "M0 -1A1 1 0 0 {limb_sweep} 0 1A{bulge.abs().to_fixed(2)} 1 0 0 {shadow_sweep} 0 -1Z"
}

pub view Moon(age: F64, radius: F64) {
  <g class="moon" transform="scale({radius.to_fixed(2)})">
    <circle r="1"/>
    <path d={lit_part(age)}/>
  </g>
}

expect lit_part(0.5) == "M0 -1A1 1 0 0 0 0 1A1.00 1 0 0 0 0 -1Z"
expect lit_part(0.125) == "M0 -1A1 1 0 0 1 0 1A0.71 1 0 0 0 0 -1Z"
