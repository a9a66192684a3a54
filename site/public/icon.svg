<svg xmlns="http://www.w3.org/2000/svg" viewBox="0 0 32 32"><rect width="32" height="32" rx="7" fill="#20362f"/><path d="M13 4h6l2 4 6-1-3 7v5l3 7-7-1-4 3-4-3-7 1 3-7v-5L5 7l6 1z" fill="#c8793c" stroke="#c8793c" stroke-width="2" stroke-linejoin="round"/></svg>
