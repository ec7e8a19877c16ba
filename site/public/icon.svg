<svg xmlns="http://www.w3.org/2000/svg" viewBox="0 0 32 32">
  <rect width="32" height="32" rx="7" fill="#161d26"/>
  <g fill="none" stroke-width="3.5" stroke-linecap="round">
    <path d="M5 9C20 9 12 23 27 23" stroke="#ff8a65"/>
    <path d="M5 23C20 23 12 9 27 9" stroke="#4fc3f7"/>
  </g>
</svg>
