// The marks that several views share, such as the plan and its key.
import icons { Icon }
import ../rules/parts { Arrangement, OpeningKind, Screen }

// Fills an outline with the hatching that marks a closed gap. Each use needs its own `pattern` id.
pub view ClosedGap(outline: Str, pattern: Literal) {
  <pattern
    id={pattern}
    width="20"
    height="20"
    patternUnits="userSpaceOnUse"
    patternTransform="rotate(45)"
  >
    <path class="hatch-back" d="M0 0H20V20H0Z"/>
    <path class="hatch" d="M10 0V20"/>
  </pattern>
  <path class="closed-gap" d={outline} fill="url(#{pattern})"/>
}

// An opening, in a wall that runs from x = -50 to 50, along y = 0.
pub view Symbol(
  kind: OpeningKind,
  screen: Screen = :bare,
  is_open: Bool = true,
  has_grille: Bool = false,
) {
  <g class="symbol" class.shut={not is_open}>
    if not is_open {
      <rect class="shutter" x="-41" y="-10" width="82" height="20" rx="3"/>
      <path class="cross" d="M-6 -6L6 6M6 -6L-6 6"/>
    } else {
      match kind {
        :window => {
          <rect class="glass" x="-41" y="-10" width="82" height="20" rx="3"/>
          <path d="M-41 -3H4M-4 3H41"/>
        }
        :louvres => {
          <rect class="glass" x="-41" y="-12" width="82" height="24" rx="3"/>
          <path d="M-33 7l10 -14M-19 7l10 -14M-5 7l10 -14M9 7l10 -14M23 7l10 -14"/>
        }
        :vent => {
          <path class="stub" d="M-45 0H-24M24 0H45"/>
          <rect class="glass" x="-25" y="-10" width="50" height="20" rx="10"/>
          <path d="M-11 -5V5M0 -5V5M11 -5V5"/>
        }
        :door => {
          <path class="swing" d="M-39 78A78 78 0 0 0 39 0"/>
          <path class="leaf" d="M-39 0V78"/>
        }
        :doorway => <path class="swing" d="M-41 0H41"/>
      }
    }
    // The grille is on the door's leaf, and swings with it.
    if has_grille {
      <Grille transform={if is_open { "translate(-39 42) rotate(90)" } else { "translate(0 21)" }}/>
    }
    if screen != :bare { <path class="screen {screen.name}" d="M-40 -20H40"/> }
  </g>
}

pub view Grille(...g) {
  <g class="symbol grille" ...>
    <rect class="glass" x="-26" y="-12" width="52" height="24"/>
    <path d="M-26 0H26M-13 -12V12M0 -12V12M13 -12V12"/>
  </g>
}

pub view SunOrMoon(arrangement: Arrangement) {
  <Icon name={if arrangement == :day { icons.sun } else { icons.moon }}/>
}
