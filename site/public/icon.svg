<svg xmlns="http://www.w3.org/2000/svg" viewBox="0 0 32 32">
  <rect x="4" y="2" width="24" height="28" fill="#173f34" stroke="#173f34" stroke-width="4" stroke-dasharray="2"/>
  <path d="M9 13h14M9 19h14" stroke="#e6c875" stroke-width="3"/>
</svg>
