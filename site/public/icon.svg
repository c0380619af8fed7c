<svg xmlns="http://www.w3.org/2000/svg" viewBox="0 0 32 32">
  <rect width="32" height="32" rx="7" fill="#15123a"/>
  <path d="M4 22h10v5H4z" fill="#3acdb4"/>
  <path d="M14 16h7v5h-7z" fill="#fad86e"/>
  <path d="M21 10h4v5h-4z" fill="#ff8c46"/>
  <path d="M25 4h3v5h-3z" fill="#ff426c"/>
</svg>
