<svg xmlns="http://www.w3.org/2000/svg" viewBox="0 0 32 32">
  <rect width="32" height="32" rx="7" fill="#1c1a17"/>
  <rect x="3" y="12" width="26" height="8" rx="2" fill="#ffe266"/>
  <path d="M7 7h14M7 25h17" stroke="#a8a29a" stroke-width="2" stroke-linecap="round"/>
  <path d="M7 16h18" stroke="#1c1a17" stroke-width="2" stroke-linecap="round"/>
</svg>
