<svg xmlns="http://www.w3.org/2000/svg" viewBox="0 0 32 32"><path d="M16 2 30 14v16H2V14z" fill="#ecd0a8" stroke="#3a2a22" stroke-width="2" stroke-linejoin="round"/><path d="M1 18c8-6 14 4 30-2M1 25c8-6 14 4 30-2" fill="none" stroke="#0f8db3" stroke-width="3" stroke-linecap="round"/></svg>
