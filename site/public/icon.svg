<svg xmlns="http://www.w3.org/2000/svg" viewBox="0 0 32 32" fill="none" stroke-linejoin="round">
  <path d="M11 4h18v18H11ZM3 10l8-6M21 10l8-6M21 28l8-6M3 28l8-6" stroke="#4a8fcb" stroke-width="2"/>
  <path d="M3 10h18v18H3Z" stroke="#d8402a" stroke-width="3"/>
</svg>
