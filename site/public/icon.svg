<svg xmlns="http://www.w3.org/2000/svg" viewBox="0 0 32 32">
  <rect width="32" height="32" rx="7" fill="#0f466e"/>
  <path d="M11 8h10l-3 24H5z" fill="#43b9d8"/>
  <path d="M0 7h11l1 3-2 3H0zM32 7H21l-1 3 2 3h10z" fill="#e9fffb"/>
</svg>
