<svg xmlns="http://www.w3.org/2000/svg" viewBox="0 0 32 32">
  <rect width="32" height="32" rx="7" fill="#123a30"/>
  <g fill="none" stroke="#ffc64a" stroke-width="2.5" stroke-linecap="round" stroke-linejoin="round">
    <circle cx="16" cy="16" r="10"/>
    <path d="M16 10v6l-3 4"/>
  </g>
</svg>
