<svg xmlns="http://www.w3.org/2000/svg" viewBox="0 0 32 32">
  <linearGradient id="tail" x1="0" y1="1" x2="1" y2="0">
    <stop offset="0" stop-color="#6fe3c6"/>
    <stop offset="1" stop-color="#6fe3c6" stop-opacity="0"/>
  </linearGradient>
  <path d="M4.5 18 24 0l8 8-18 19.5z" fill="url(#tail)"/>
  <circle cx="9.2" cy="22.8" r="6.7" fill="#6fe3c6"/>
  <circle cx="9.2" cy="22.8" r="3" fill="#fff"/>
</svg>
