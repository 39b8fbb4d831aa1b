// Decoration round the fingertip. The style sheet moves it, by the page's class for the treatment.
import shading { random }
import ./toy

// The lamp's light on the wall, which is measured in cells.
pub view LampGlow() {
  <radialGradient id="glow">
    <stop offset="0" stop-color="#ffe9b0" stop-opacity="0.6"/>
    <stop offset="0.25" stop-color="#ffe9b0" stop-opacity="0.2"/>
    <stop offset="1" stop-color="#ffe9b0" stop-opacity="0"/>
  </radialGradient>
  <circle fill="url(#glow)" cx={F64(toy.lamp.point().x)} cy={F64(toy.lamp.point().y)} r="110"/>
}

// The edge of the nail, which peeks over the fingertip. It's measured in cells.
pub view Nail() {
  <linearGradient id="nail" x2="0" y2="1">
    <stop offset="0" stop-color="#fff6e8"/>
    <stop offset="0.3" stop-color="#c9a48e"/>
  </linearGradient>
  <path fill="url(#nail)" d="M 38 62 C 36 22 62 8 96 8 C 130 8 156 22 154 62 Z"/>
}

// The bath water, which rises to soak the finger, and the warm wind that dries it.
pub view Weather() {
  <div class="weather" aria-hidden="true">
    <div class="wind">
      for gust in 0..14 {
        <i style.top="{5 + 6 * gust}%" style.animation-delay="{-random(gust)}s"></i>
      }
    </div>
    <div class="water">
      <Duck/>
      for bubble in 0..26 {
        <i
          style.left="{F32(bubble) * 3.8 + 3.0 * random(bubble)}%"
          style.width="{8.0 + 26.0 * random(bubble + 100)}px"
          style.animation-delay="{-4.0 * random(bubble + 200)}s"
        ></i>
      }
    </div>
  </div>
}

view Duck() {
  <svg class="duck" viewBox="0 0 64 56">
    <path fill="#ffd23f" d="M3 25q9 9 22 6a15 15 0 1 1 25 0q9 5 7 14t-20 10H23Q3 55 3 25Z"/>
    <path fill="#f3ae1b" d="M15 38q10 3 21-1 0 12-10 12t-11-11Z"/>
    <path fill="#ff7a33" d="M50 18q6 2 13 0-1 9-13 8Z"/>
    <circle fill="#082730" cx="43" cy="16" r="2.3"/>
  </svg>
}
