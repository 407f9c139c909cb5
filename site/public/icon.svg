<svg xmlns="http://www.w3.org/2000/svg" viewBox="0 0 32 32">
  <path d="M16 19l6 10H10z" fill="#8a8178"/>
  <g transform="rotate(-13 16 19)">
    <rect x="1" y="17" width="30" height="3" rx="1.5" fill="#b98a55"/>
    <circle cx="8" cy="11" r="6" fill="#24938b"/>
    <circle cx="26" cy="13.5" r="3.5" fill="#e09a26"/>
  </g>
</svg>
