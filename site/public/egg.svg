<svg xmlns="http://www.w3.org/2000/svg" viewBox="-50 -52 100 100">
  <path fill="#fdf4e7" stroke="#774826" stroke-width="6" d="M0-47C20-47 35-18 35 7A35 36 0 0 1-35 7C-35-18-20-47 0-47Z"/>
  <path stroke="#a9563a" stroke-width="9" stroke-linecap="round" d="M-15 12h.1M4 24h.1M16 6h.1M-3-8h.1"/>
</svg>
