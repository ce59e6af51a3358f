<svg xmlns="http://www.w3.org/2000/svg" viewBox="0 0 32 32">
  <path d="M16 1 27 16 16 31 5 16Z" fill="#173a42"/>
  <path d="M9 22C18 22 13 11 22 10" fill="none" stroke="#ffc94d" stroke-width="4" stroke-linecap="round"/>
</svg>
