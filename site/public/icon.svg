<svg xmlns="http://www.w3.org/2000/svg" viewBox="0 0 32 32">
  <rect x="1" y="5" width="30" height="22" rx="3" fill="#fffdf7" stroke="#1f5c4a" stroke-width="2"/>
  <path d="M8 12h16M11 20h10" stroke="#1f5c4a" stroke-width="2.5" stroke-linecap="round"/>
  <path d="M7 22l18-4" stroke="#c0261c" stroke-width="2.5" stroke-linecap="round"/>
</svg>
