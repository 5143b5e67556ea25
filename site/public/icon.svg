<svg xmlns="http://www.w3.org/2000/svg" viewBox="0 0 32 32">
  <rect width="32" height="32" rx="8" fill="#2f6f4f"/>
  <g fill="none" stroke="#fffaf0" stroke-width="2" stroke-linecap="round" stroke-linejoin="round">
    <circle cx="9" cy="20" r="4.5"/><circle cx="23" cy="20" r="4.5"/><path d="M9 20l4-8h7M23 20l-4-11h3M11 11h4"/>
  </g>
</svg>
