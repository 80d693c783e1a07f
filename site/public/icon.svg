<svg xmlns="http://www.w3.org/2000/svg" viewBox="0 0 32 32">
  <rect width="32" height="32" rx="7" fill="#171b30"/>
  <circle cx="23" cy="8" r="4" fill="#f4f0da"/>
  <rect x="3" y="15" width="26" height="12" rx="3" fill="#dfe4ec"/>
  <rect x="2" y="18" width="28" height="6" fill="#b06a36"/>
  <path d="M5 21h23" stroke="#140a06" stroke-width="3" stroke-dasharray="3 1.75"/>
</svg>
