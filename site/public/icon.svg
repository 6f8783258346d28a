<svg xmlns="http://www.w3.org/2000/svg" viewBox="0 0 32 32">
  <rect width="32" height="32" rx="8" fill="#2b2a6e"/>
  <rect x="5" y="7" width="6" height="19" rx="1.5" fill="#f59440"/>
  <rect x="13" y="12" width="6" height="14" rx="1.5" fill="#f0629b"/>
  <rect x="21" y="18" width="6" height="8" rx="1.5" fill="#35c7b0"/>
</svg>
