<svg xmlns="http://www.w3.org/2000/svg" viewBox="0 0 32 32">
  <rect width="32" height="32" rx="7" fill="#0f766e"/>
  <path d="M6 7h20v6H6zM6 17h8v8H6zM18 17h8v8h-8z" fill="#fff"/>
</svg>
