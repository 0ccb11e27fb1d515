<svg xmlns="http://www.w3.org/2000/svg" viewBox="0 0 16 16">
  <path fill="#0e7490" d="M0 0h7v7H0zM9 0h7v7H9zM0 9h7v7H0z"/>
  <path fill="#f59e0b" d="M9 9h7v7H9z"/>
</svg>
