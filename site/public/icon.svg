<svg xmlns="http://www.w3.org/2000/svg" viewBox="0 0 32 32">
  <path d="M9 1l7 7 7-7" fill="none" stroke="#a59cbd" stroke-width="2"/>
  <rect x="1" y="7" width="30" height="24" rx="6" fill="#d9542b"/>
  <rect x="5" y="11" width="22" height="16" rx="4" fill="#6ff0f0"/>
</svg>
