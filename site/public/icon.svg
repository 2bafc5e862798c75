<svg xmlns="http://www.w3.org/2000/svg" viewBox="0 0 32 32">
  <rect width="32" height="32" rx="7" fill="#1c2548"/>
  <path d="M8 29q0-7 1-12M15 29q0-13 3-23M23 29q0-9 2-16" fill="none" stroke="#9cc47a" stroke-width="3" stroke-linecap="round"/>
  <circle cx="18" cy="6" r="3" fill="#f0c878"/>
</svg>
