<svg xmlns="http://www.w3.org/2000/svg" viewBox="-40 -42 80 80">
  <g fill="#f5b9b0" stroke="#12401f" stroke-width="5"><circle cx="-23" cy="-25" r="12"/><circle cx="23" cy="-25" r="12"/></g>
  <circle r="33" fill="#2f9150" stroke="#12401f" stroke-width="4"/>
  <g fill="#fff"><circle cx="-11" cy="-4" r="9"/><circle cx="11" cy="-4" r="9"/></g>
  <g fill="#1b2a1c"><circle cx="-8" cy="-4" r="4.5"/><circle cx="14" cy="-4" r="4.5"/></g>
  <ellipse cy="12" rx="6" ry="4.5" fill="#f58f9b"/>
</svg>
