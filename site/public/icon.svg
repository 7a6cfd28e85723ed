<svg xmlns="http://www.w3.org/2000/svg" viewBox="0 0 32 32">
  <rect width="32" height="32" rx="7" fill="#26348c"/>
  <circle cx="16" cy="16" r="11" fill="#ffc61a"/>
  <path d="M17 3v26M21 3v26M25 3v26" stroke="#26348c" stroke-width="2"/>
</svg>
