<svg xmlns="http://www.w3.org/2000/svg" viewBox="0 0 32 32">
  <rect width="32" height="32" rx="7" fill="#0a1a18"/>
  <path d="M8 9V26M8 9C8 20 16 15 16 26M8 9C8 18 24 13 24 26" fill="none" stroke="#4fe3ae" stroke-width="3"/>
  <circle cx="8" cy="9" r="4" fill="#ffac4d"/>
</svg>
