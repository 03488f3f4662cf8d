<svg xmlns="http://www.w3.org/2000/svg" viewBox="0 0 32 32">
  <rect width="32" height="32" rx="7" fill="#19142b"/>
  <circle cx="10" cy="10" r="5" fill="#ff7a66"/>
  <circle cx="22" cy="10" r="5" fill="#ffc857"/>
  <circle cx="10" cy="22" r="5" fill="#5fd6a8"/>
  <circle cx="22" cy="22" r="4.2" fill="none" stroke="#6cb8ff" stroke-width="1.6" stroke-dasharray="2.6 1.8"/>
</svg>
