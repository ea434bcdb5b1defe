<svg xmlns="http://www.w3.org/2000/svg" viewBox="-40 -48 80 80">
  <circle cy="-4" r="35" fill="#1e1f29"/>
  <path d="M 0 -44 Q 12 -22 25 -4 Q 18 16 0 27 Q -18 16 -25 -4 Q -12 -22 0 -44 Z" fill="#e62e22" stroke="#fbe9b4" stroke-width="5" stroke-linejoin="round"/>
  <ellipse cy="-3" rx="10" ry="13" fill="#7c0f16"/>
</svg>
