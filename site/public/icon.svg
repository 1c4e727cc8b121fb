<svg xmlns="http://www.w3.org/2000/svg" viewBox="0 0 32 32">
  <rect width="32" height="32" rx="7" fill="#171b3d"/>
  <path d="M3 15 11 5l6 7 4-4 8 7z" fill="#ffb547"/>
  <path d="M3 17l8 10 6-7 4 4 8-7z" fill="#b18cff"/>
</svg>
