<svg xmlns="http://www.w3.org/2000/svg" viewBox="0 0 32 32"><rect width="32" height="32" rx="4" fill="#9e2a22"/><text x="16" y="23" fill="#fdf3dc" font-family="Georgia, serif" font-size="20" text-anchor="middle">Ps</text></svg>
