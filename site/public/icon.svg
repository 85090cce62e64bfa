<svg xmlns="http://www.w3.org/2000/svg" viewBox="0 0 32 32"><rect width="32" height="32" rx="7" fill="#103c43"/><path d="M9 12h14M9 20h14" stroke="#e3b866" stroke-width="4" stroke-linecap="round"/></svg>
