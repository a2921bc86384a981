<svg xmlns="http://www.w3.org/2000/svg" viewBox="0 0 32 32" fill="none" stroke-linecap="round">
  <rect width="32" height="32" rx="7" fill="#0e1a38"/>
  <path d="M5 9Q9 16 11 26" stroke="#dcecff" stroke-width="2.5"/>
  <path d="M11 26Q15 12 22 10" stroke="#ff8a7a" stroke-width="2.5"/>
  <circle cx="23" cy="10" r="5" fill="#f0f9ff"/>
</svg>
