<svg xmlns="http://www.w3.org/2000/svg" viewBox="0 0 64 64">
  <circle cx="32" cy="32" r="32" fill="#a4561b"/>
  <path d="M8 36c-3-8 3-13 7-12 0-7 7-10 11-7 3-5 9-5 12 0 4-3 11 0 11 7 4-1 10 4 7 12 0 20-48 20-48 0" fill="#fff3d6"/>
  <g fill="#d0164f"><circle cx="22" cy="41" r="4"/><circle cx="32" cy="35" r="4"/><circle cx="42" cy="29" r="4"/></g>
</svg>
