<svg xmlns="http://www.w3.org/2000/svg" viewBox="0 0 18 36" fill="none" stroke="#000" stroke-width="3.5" stroke-linecap="round">
  <rect x="2" y="6" width="14" height="24" rx="7"/>
  <path d="M9 0V11M9 25V36"/>
</svg>
