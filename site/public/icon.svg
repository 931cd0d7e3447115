<svg xmlns="http://www.w3.org/2000/svg" viewBox="0 0 28 28">
  <rect x="10" width="18" height="8" rx="2" fill="#8558dc"/>
  <rect y="10" width="8" height="18" rx="2" fill="#d0458c"/>
  <rect x="10" y="10" width="8" height="8" rx="2" fill="#a9c9f3"/>
  <rect x="20" y="10" width="8" height="8" rx="2" fill="#2b7be0"/>
  <rect x="10" y="20" width="18" height="8" rx="2" fill="#e3b23c"/>
</svg>
