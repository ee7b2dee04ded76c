<svg xmlns="http://www.w3.org/2000/svg" viewBox="0 0 32 32">
  <rect width="32" height="32" rx="7" fill="#c2410c"/>
  <g fill="none" stroke="#fff" stroke-width="2">
    <circle cx="16" cy="16" r="9"/>
    <path d="M16 7v5m0 8v5M7 16h5m8 0h5"/>
  </g>
</svg>
