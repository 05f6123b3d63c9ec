<svg xmlns="http://www.w3.org/2000/svg" viewBox="0 0 32 32"><rect width="32" height="32" rx="7" fill="#1d5c3f"/><g fill="#f0553a"><circle cx="10.3" cy="20" r="5.4"/><circle cx="21.7" cy="20" r="5.4"/></g><circle cx="16" cy="10.3" r="4.6" fill="none" stroke="#f5c542" stroke-width="1.5" stroke-dasharray="2.4 1.7"/></svg>
