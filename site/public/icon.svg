<svg xmlns="http://www.w3.org/2000/svg" viewBox="0 0 32 32"><rect width="32" height="32" rx="7" fill="#1f3d38"/><g fill="none" stroke="#e0b455" stroke-width="2.4" stroke-linecap="round"><circle cx="16" cy="8.500" r="3"/><path d="M16 12v14M7 18a9 8 0 0 0 18 0M12 15h8"/></g></svg>
