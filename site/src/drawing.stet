// An open laptop, with each part colored by its state.
import ../../share/condition { PartState }
import ../../share/parts { Part, PerPart }

pub view Drawing(states: PerPart<PartState>, is_beyond_repair: Bool = false, width: Int = 220) {
  live description = Part.all.map(part => "{part.label} {states.get(part).label}").join(", ")

  <svg
    class="drawing"
    class.dead={is_beyond_repair}
    viewBox="0 0 120 112"
    width="{width}"
    role="img"
    aria-label={@description}
  >
    <rect class="case" x="13" y="1" width="94" height="58" rx="7"/>
    <path class="case" d="M16 61h88q4 0 5 4l9 39q1 7 -6 7H8q-7 0 -6 -7l9 -39q1 -4 5 -4z"/>
    <Piece part={:screen} state={states.screen} x={20} y={8} width={80} height={44}/>
    <Piece part={:keyboard} state={states.keyboard} x={18} y={66} width={84} height={20}>
      <path d="M24 71h73M24 76h73" stroke-dasharray="3 4"/>
      <path d="M44 81h32"/>
    </Piece>
    <Piece part={:battery} state={states.battery} x={13} y={91} width={54} height={15}>
      <path d="M32 95h14v7H32zM48.5 97.5v2M35.5 97.5v2M39 97.5v2"/>
    </Piece>
    <Piece part={:storage} state={states.storage} x={72} y={91} width={35} height={15}>
      <path d="M81 95.5h6v6h-6zM92 95.5h6v6h-6z"/>
    </Piece>
  </svg>
}

// A faulty part is crossed out and an absent one is dashed, so color isn't the only sign.
view Piece(
  part: Part,
  state: PartState,
  x: Int,
  y: Int,
  width: Int,
  height: Int,
  children: view(),
) {
  <g class="piece {part.name} {state.name}">
    <rect x="{x}" y="{y}" width="{width}" height="{height}" rx="3"/>
    if state is :faulty {
      arm = height / 4
      <path
        class="cross"
        d="M{x + width / 2 - arm} {y + height / 2 - arm}l{2 * arm} {2 * arm}m0 -{2 * arm}l-{2 * arm} {2 * arm}"
      />
    } else {
      <g class="detail">children()</g>
    }
  </g>
}
