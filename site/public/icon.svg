<svg xmlns="http://www.w3.org/2000/svg" viewBox="0 0 32 32">
  <path d="M14 29V15a7 7 0 1 1 2-7a7 7 0 1 1 2 7v14ZM6.5 10a2.5 2.5 0 1 0 5 0a2.5 2.5 0 1 0-5 0ZM20.5 10a2.5 2.5 0 1 0 5 0a2.5 2.5 0 1 0-5 0Z" fill="#fbcb35" fill-rule="evenodd" stroke="#33302e" stroke-width="1.5" stroke-linejoin="round"/>
</svg>
