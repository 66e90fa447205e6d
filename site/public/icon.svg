<svg xmlns="http://www.w3.org/2000/svg" viewBox="0 0 32 32">
  <rect width="32" height="32" rx="7" fill="#4d382b"/>
  <path d="M15 27V19C7 19 5 14 5 9c6 0 10 2 11 6 1-6 5-9 11-9 0 7-3 12-10 13v8Z" fill="#a5d45f"/>
</svg>
