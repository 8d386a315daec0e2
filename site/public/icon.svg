<svg xmlns="http://www.w3.org/2000/svg" viewBox="-16 -16 32 32" fill="none">
  <rect x="-16" y="-16" width="32" height="32" rx="7" fill="#1d2a2e"/>
  <path d="M0-14v28M-14 0h28M-10-10l20 20M10-10l-20 20" stroke="#e9b949" stroke-width="2.4"/>
  <circle r="9.5" stroke="#e9b949" stroke-width="3.4"/>
</svg>
