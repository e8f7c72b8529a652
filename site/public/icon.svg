<svg xmlns="http://www.w3.org/2000/svg" viewBox="0 0 32 32">
  <rect x="2" y="2" width="6" height="28" rx="2" fill="#6b5238"/>
  <polygon points="11,2 16,2 19,9 30,15 24,22 15,26 14,30 11,30" fill="#3f7d52"/>
</svg>
