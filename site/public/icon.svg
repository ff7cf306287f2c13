<svg xmlns="http://www.w3.org/2000/svg" viewBox="0 0 32 32">
  <rect width="32" height="32" rx="7" fill="#454d5e"/>
  <g fill="none" stroke-width="4" stroke-linecap="round" stroke-linejoin="round">
    <path d="M16 27v-6l8-8" stroke="#ff7452"/>
    <path d="M16 5v6l-8 8" stroke="#fffaf0"/>
  </g>
</svg>
