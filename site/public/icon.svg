<svg xmlns="http://www.w3.org/2000/svg" viewBox="-52 -68 104 104">
  <circle r="34" fill="#f6d7a6"/>
  <path d="M-33-15Q-24-52 8-64Q12-40 33-15Q0-29-33-15Z" fill="#3f8f5a"/>
  <path d="M-12-5v4M12-5v4M-10 15Q0 24 10 15" fill="none" stroke="#2b1a12" stroke-width="7" stroke-linecap="round"/>
</svg>
