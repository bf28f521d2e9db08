<svg xmlns="http://www.w3.org/2000/svg" viewBox="0 0 32 32">
  <rect x="2" y="2" width="16" height="12" rx="3" fill="#4f52d9"/>
  <rect x="21" y="2" width="9" height="12" rx="3" fill="#a5a8f3"/>
  <rect x="2" y="17" width="9" height="12" rx="3" fill="#a5a8f3"/>
  <rect x="14.5" y="17.5" width="15" height="11.5" rx="3" fill="#f0a132" transform="rotate(-9 22 23)"/>
</svg>
