<svg xmlns="http://www.w3.org/2000/svg" viewBox="0 0 32 32">
  <rect width="32" height="32" rx="7" fill="#143a35"/>
  <path d="M16 20 l5 8 h-10 Z" fill="#bd8650"/>
  <path d="M4 17 L28 23" stroke="#f0d5a3" stroke-width="3" stroke-linecap="round"/>
  <circle cx="8" cy="12" r="4" fill="#6ac3f0"/>
  <circle cx="24" cy="14" r="6" fill="#f06a6a"/>
</svg>
