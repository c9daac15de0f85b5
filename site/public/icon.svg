<svg xmlns="http://www.w3.org/2000/svg" viewBox="0 0 32 32" stroke="#47302a" stroke-width="2" stroke-linecap="round">
  <path d="M5 9q0-8 8-8h6q8 0 8 8v21H5zM5 13h22" fill="#ef6f58"/>
  <path d="M22 7v2M22 17v6" stroke="#fff8ea"/>
</svg>
