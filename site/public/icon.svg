<svg xmlns="http://www.w3.org/2000/svg" viewBox="0 0 32 32" fill="none" stroke-linecap="round" stroke-linejoin="round">
  <rect width="32" height="32" rx="7" fill="#0f766e"/>
  <path d="M6 9h20M6 24h20" stroke="#8fd3ca" stroke-width="2"/>
  <path d="m6 18 6-3 5 4 8-10" stroke="#fff" stroke-width="3"/>
</svg>
