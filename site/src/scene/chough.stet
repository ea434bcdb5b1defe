// A grown chough, facing right, and the grubs that it carries.
import ../rules/clifftop { Patch }

// Its feet are at the origin, and the tip of its bill is at (112, -92).
pub view Standing() {
  <g class="chough">
    <path class="legs" d="M -8 -42 l -6 20 l 4 22 m -9 0 h 24 M 12 -42 l -4 20 l 6 22 m -9 0 h 24"/>
    <path d="M -104 -26 L -48 -66 Q -18 -104 22 -106 Q 30 -132 54 -128 Q 72 -124 74 -108 Q 70 -96 58 -88 Q 54 -44 4 -36 Q -24 -34 -44 -40 L -96 -14 Z"/>
    <path class="wing" d="M 26 -92 Q -20 -98 -92 -34 Q -30 -40 4 -52 Q 32 -66 26 -92 Z"/>
    <path
      class="sheen"
      d="M 12 -84 Q -20 -80 -56 -52 M 10 -72 Q -14 -64 -40 -50 M 34 -116 Q 42 -125 54 -123"
    />
    <path class="bill" d="M 70 -119 Q 100 -116 114 -90 Q 94 -104 70 -103 Z"/>
    <circle class="eye" cx="57" cy="-113" r="3.6"/>
    <circle class="glint" cx="58" cy="-114" r="1.2"/>
  </g>
}

// Its body is centered on the origin. The spread fingers of its wings are a chough's mark.
pub view Flying() {
  <g class="chough">
    <path class="flap wing" d="M 12 -2 Q 20 -20 14 -36 l -3 7 l -3 -9 l -3 9 l -4 -7 L -6 -2 Z"/>
    <path d="M -32 -4 L -14 -4 Q 0 -9 14 -6 Q 22 -10 26 -3 Q 24 3 16 4 Q 0 10 -14 3 L -31 5 Z"/>
    <path
      class="flap"
      d="M 9 -1 Q 12 -22 2 -42 l -2 9 l -5 -10 l -1 11 l -6 -8 l 0 11 l -6 -5 Q -16 -14 -11 -1 Z"
    />
    <path class="bill" d="M 24 -6 Q 34 -6 39 2 Q 31 -1 24 0 Z"/>
    <circle class="glint" cx="20" cy="-4" r="0.9"/>
  </g>
}

pub fn grub_size(patch: Patch) -> F64 { (F64(patch.food) / 9000.0).sqrt() }

pub view Grub() {
  <path class="grub" d="M -7 2 Q 0 -7 7 2"/>
  <path class="segments" d="M -7 2 Q 0 -7 7 2"/>
  <circle class="grub-head" cx="7.5" cy="2.5" r="2.4"/>
}
