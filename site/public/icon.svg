<svg xmlns="http://www.w3.org/2000/svg" viewBox="0 0 32 32" fill="none" stroke-width="3.5" stroke-linecap="round">
  <rect width="32" height="32" rx="7" fill="#101820"/>
  <path d="M9 7c0 11 14 7 14 18" stroke="#fb7185"/>
  <path d="M23 7c0 11-14 7-14 18" stroke="#2dd4bf"/>
</svg>
