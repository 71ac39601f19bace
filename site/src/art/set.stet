// The studio: the back wall, the floor, the curtains and the lights.
import ./scene { width }

pub view Backdrop() {
  <defs>
    <radialGradient id="wall" cx="0.5" cy="0.9" r="0.8">
      <stop offset="0" stop-color="#6b2a7d"/>
      <stop offset="1" stop-color="#23103a"/>
    </radialGradient>
    <linearGradient id="boards" x2="0" y2="1">
      <stop offset="0" stop-color="#3b1c4e"/>
      <stop offset="1" stop-color="#1d0d2c"/>
    </linearGradient>
    <linearGradient id="beam" x2="0" y2="1">
      <stop offset="0" stop-color="#fff6d8" stop-opacity="0.7"/>
      <stop offset="1" stop-color="#fff6d8" stop-opacity="0.16"/>
    </linearGradient>
    <linearGradient id="folds" x2="26" gradientUnits="userSpaceOnUse" spreadMethod="repeat">
      <stop offset="0" stop-color="#6e0f27"/>
      <stop offset="0.5" stop-color="#c0283f"/>
      <stop offset="1" stop-color="#6e0f27"/>
    </linearGradient>
  </defs>
  <rect width={width} height="260" fill="url(#wall)"/>
  for ray in 0..11 {
    <path class="ray" d="M 600 260 l -45 -700 h 90 Z" transform="rotate({ray * 16 - 80} 600 260)"/>
  }
  <rect y="260" width={width} height="180" fill="url(#boards)"/>
  for seam in 0..=12 {
    <path class="seam" d="M {60 + seam * 90} 260 L {seam * 110 - 60} 440"/>
  }
  <rect class="step" y="258" width={width} height="7"/>
}

pub view Curtains() {
  <path fill="url(#folds)" d="M 0 0 H 78 Q 66 190 22 290 Q 44 360 40 440 H 0 Z"/>
  <path fill="url(#folds)" d="M 1200 0 H 1122 Q 1134 190 1178 290 Q 1156 360 1160 440 H 1200 Z"/>
  <path class="rope" d="M 0 296 L 24 288 M 1200 296 L 1176 288"/>
  <rect class="marquee" x="-4" y="-4" width="1208" height="32"/>
  for bulb in 0..40 {
    <path class="bulb" class.odd={bulb % 2 == 1} d="M {15 + bulb * 30} 14 h 0.01"/>
  }
}

pub view Spotlight(x: F64) {
  <g class="spotlight" style.translate="{x}px">
    <path fill="url(#beam)" d="M -10 28 H 10 L 56 276 H -56 Z"/>
    <ellipse class="pool" cy="277" rx="56" ry="13"/>
    <path class="lamp" d="M -9 24 H 9 L 14 42 H -14 Z"/>
  </g>
}
