<svg xmlns="http://www.w3.org/2000/svg" viewBox="-16 -16 32 32">
  <circle r="16" fill="#0b1020"/>
  <path d="M0 -12A12 12 0 0 1 0 12A5 12 0 0 0 0 -12" fill="#f4e9c8" transform="rotate(25)"/>
</svg>
