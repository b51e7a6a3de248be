<svg xmlns="http://www.w3.org/2000/svg" viewBox="0 0 32 32">
  <rect width="32" height="32" rx="6" fill="#f7f3ec"/>
  <path d="M3 7h8v11H3z" fill="#f2cd68"/>
  <path d="M11 7h12v11H11z" fill="#a5361a"/>
  <path d="M23 7h6v11h-6z" fill="#e3902e"/>
  <path d="M7 21h18v5H7z" fill="#22608f"/>
</svg>
