<svg xmlns="http://www.w3.org/2000/svg" viewBox="0 0 32 32">
  <circle cx="16" cy="16" r="13" fill="#fffaf0" stroke="#ffb81f" stroke-width="5"/>
  <path d="M16 9v7l5 3" fill="none" stroke="#2b2a4a" stroke-width="3" stroke-linecap="round"/>
</svg>
