<svg xmlns="http://www.w3.org/2000/svg" viewBox="0 0 32 32">
  <path d="M6 30V12a10 10 0 0 1 20 0v18z" fill="#e2533c" stroke="#f7c04a" stroke-width="2.5"/>
  <circle cx="21" cy="20" r="2" fill="#fff3d6"/>
</svg>
