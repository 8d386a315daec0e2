<svg xmlns="http://www.w3.org/2000/svg" width="144" height="56">
  <path d="M1 1h70v26H1zM37 29h70v26H37z" fill="#223237"/>
  <path d="M73 1h70v26H73zM-35 29h70v26h-70zM109 29h70v26h-70z" fill="#202f33"/>
</svg>
