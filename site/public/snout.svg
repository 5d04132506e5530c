<svg xmlns="http://www.w3.org/2000/svg" viewBox="0 0 32 32">
  <ellipse cx="16" cy="16" rx="15" ry="12" fill="#f7b3b0" stroke="#5a2c30" stroke-width="2"/>
  <ellipse cx="11" cy="16" rx="2.5" ry="4.5" fill="#5a2c30"/>
  <ellipse cx="21" cy="16" rx="2.5" ry="4.5" fill="#5a2c30"/>
</svg>
