<svg xmlns="http://www.w3.org/2000/svg" viewBox="0 0 32 32">
  <rect width="32" height="32" rx="7" fill="#14505d"/>
  <path d="M6 32V14a10 10 0 0 1 20 0v18Z" fill="#f0b08e"/>
  <path d="M11 13q-2 4 0 7t0 7M16 9q-2 5 0 9t0 10M21 13q-2 4 0 7t0 7" fill="none" stroke="#a8503c" stroke-width="2" stroke-linecap="round"/>
</svg>
