// A carton with its front cut away, and a block inside for each pack.
import ../rules/packing
import ../rules/portions { Kind }

// Packs lie in layers of four by four.
const side = 4

// If the packs aren't all of the one kind, `kinds` has that of each.
pub view CartonPicture(kind: Kind, packs: Int, kinds: [Kind] = []) {
  <svg class="carton kind-{kind.name}" viewBox="-66 -50 132 108" aria-hidden="true">
    <path class="shadow" d="M0 0 58 29 0 58-58 29z"/>
    if kind != :stays {
      <path class="flap" d="M0-36-52-10-64-22-12-48zM0-36 52-10 64-22 12-48z"/>
      <path class="left-wall" d="M0-2-52 24V-10L0-36z"/>
      <path class="right-wall" d="M0-2 52 24V-10L0-36z"/>
      <path class="tape" d="M-52-6 0-32 52-6v5L0-27-52-1z"/>
    }
    <path class="floor" d="M0-2 52 24 0 50-52 24z"/>
    <path class="edge" d="M-52 24 0 50 52 24v3L0 53-52 27z"/>
    for index in 0..min(packs, packing.capacity(kind)) {
      <Pack index={index} kind={kinds.get(index) else kind}/>
    }
  </svg>
}

view Pack(index: Int, kind: Kind) {
  (x, y) = position(index)

  <g class="kind-{kind.name}" transform="translate({x} {y})">
    <g class="pack" style.animation-delay="{index * 12}ms">
      <path class="top" d="M0-10 12-4 0 2-12-4z"/>
      <path class="left" d="M-12-4 0 2V12L-12 6z"/>
      <path class="right" d="M12-4 0 2V12L12 6z"/>
    </g>
  </g>
}

// The order runs from back to front and then upward, so each pack is painted over those it hides.
fn position(index: Int) -> (Int, Int) {
  (column, row, layer) = (index % side, index / side % side, index / (side * side))
  ((column - row) * 12, (column + row) * 6 - layer * 10)
}

expect [0, 1, 4, 15, 16].map(position) == [(0, 0), (12, 6), (-12, 6), (0, 36), (0, -10)]
