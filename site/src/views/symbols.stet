// How each kind of opening is drawn. The wall runs from x = -50 to 50, along y = 0.
import ../rules/parts { OpeningKind, Screen }

pub view Symbol(kind: OpeningKind, screen: Screen = :bare, is_open: Bool = true) {
  <g class="symbol" class.shut={not is_open}>
    if not is_open {
      <rect class="shutter" x="-41" y="-10" width="82" height="20" rx="3"/>
      <path class="cross" d="M-6 -6L6 6M6 -6L-6 6"/>
    } else {
      match kind {
        :window => {
          <rect class="glass" x="-41" y="-10" width="82" height="20" rx="3"/>
          <path d="M-41 -3H4M-4 3H41"/>
        }
        :louvres => {
          <rect class="glass" x="-41" y="-12" width="82" height="24" rx="3"/>
          <path d="M-33 7l10 -14M-19 7l10 -14M-5 7l10 -14M9 7l10 -14M23 7l10 -14"/>
        }
        :vent => {
          <path class="stub" d="M-45 0H-24M24 0H45"/>
          <rect class="glass" x="-25" y="-10" width="50" height="20" rx="10"/>
          <path d="M-11 -5V5M0 -5V5M11 -5V5"/>
        }
        :door => {
          <path class="swing" d="M-39 78A78 78 0 0 0 39 0"/>
          <path class="leaf" d="M-39 0V78"/>
        }
        :doorway => <path class="swing" d="M-41 0H41"/>
      }
    }
    if screen != :bare { <path class="screen {screen.name}" d="M-40 -20H40"/> }
  </g>
}
