<svg xmlns="http://www.w3.org/2000/svg" viewBox="0 0 32 32">
  <rect width="32" height="32" rx="7" fill="#0a3550"/>
  <path d="M16 27V13M16 13V4M16 13l8 4.5M16 13l-8 4.5" stroke="#fff" stroke-width="2.2" stroke-linecap="round"/>
  <path d="M4 27q3-3 6 0t6 0t6 0t6 0" fill="none" stroke="#78b9d6" stroke-width="2.2" stroke-linecap="round"/>
</svg>
