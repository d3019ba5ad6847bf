<svg xmlns="http://www.w3.org/2000/svg" viewBox="-16 -21 32 32"><rect x="-16" y="-21" width="32" height="32" rx="7" fill="#0d1b2a"/><path d="M0 -17C2 -9 7 -5 7 0A7 7 0 0 1 -7 0C-7 -5 -2 -9 0 -17Z" fill="#9fe3f5"/></svg>
