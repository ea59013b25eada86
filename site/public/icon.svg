<svg xmlns="http://www.w3.org/2000/svg" viewBox="0 0 32 32">
  <rect width="32" height="32" rx="7" fill="#12142b"/>
  <path d="M16 2c5 0 7 4 6 9l-6 20-6-20c-1-5 1-9 6-9Z" fill="#b4c5d2"/>
  <ellipse cx="16" cy="10" rx="2.8" ry="4.6" fill="#12142b"/>
  <path d="M2 22q4-10 14-12M24 9q4 0 6 3" fill="none" stroke="#e9b44c" stroke-width="3.4" stroke-linecap="round"/>
</svg>
