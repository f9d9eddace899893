<svg xmlns="http://www.w3.org/2000/svg" viewBox="0 0 32 32"><rect width="32" height="32" rx="6" fill="#182335"/><path d="M5 25h6v-7h6V8h5v6h5" fill="none" stroke="#ffcf6b" stroke-width="3" stroke-linejoin="round" stroke-linecap="round"/></svg>
