<svg xmlns="http://www.w3.org/2000/svg" viewBox="0 0 32 32">
  <rect width="32" height="32" rx="6" fill="#20292d"/>
  <path d="M5 26Q9 4 20 11" fill="none" stroke="#fff" stroke-width="2.5" stroke-linecap="round" stroke-dasharray="0 5"/>
  <circle cx="24" cy="16" r="4" fill="#fff"/>
</svg>
