<svg xmlns="http://www.w3.org/2000/svg" viewBox="0 0 32 32">
  <rect width="32" height="32" rx="7" fill="#ffc233"/>
  <path d="M5 26h10M9 26 23 6v10" fill="none" stroke="#0d2c3d" stroke-width="2.4" stroke-linecap="round" stroke-linejoin="round"/>
  <rect x="17.5" y="17" width="11" height="6" rx="3" fill="#0d2c3d"/>
</svg>
