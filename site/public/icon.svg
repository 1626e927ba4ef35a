<svg xmlns="http://www.w3.org/2000/svg" viewBox="-58 -58 116 116">
  <path d="M-44 46v-56c-20-14-8-42 44-42s64 28 44 42v56q0 6-6 6h-76q-6 0-6-6z" fill="#f6d99c" stroke="#9a5c28" stroke-width="9" stroke-linejoin="round"/>
  <path d="M-17-15l34 34m0-34l-34 34" stroke="#d9482f" stroke-width="14" stroke-linecap="round"/>
</svg>
