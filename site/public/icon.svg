<svg xmlns="http://www.w3.org/2000/svg" viewBox="0 0 32 32">
  <rect width="32" height="32" rx="7" fill="#b4432a"/>
  <path d="M7 9h11M13 15h12" stroke="#f3c4b6" stroke-width="3.5"/>
  <path d="M7 23h18" stroke="#fff" stroke-width="4.5"/>
</svg>
