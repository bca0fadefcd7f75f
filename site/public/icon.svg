<svg xmlns="http://www.w3.org/2000/svg" viewBox="0 0 32 32">
  <rect width="32" height="32" rx="7" fill="#10293a"/>
  <path d="M13 9c0 3-4 2-4 6v11q0 2 2 2h10q2 0 2-2V15c0-4-4-3-4-6z" fill="#3db3d8"/>
  <rect x="12" y="4" width="8" height="4" rx="1" fill="#ffc53d"/>
</svg>
