<svg xmlns="http://www.w3.org/2000/svg" viewBox="0 0 32 32"><circle cx="16" cy="16" r="15" fill="#ecc988"/><g fill="#9a5a22"><circle cx="11" cy="11" r="2.6"/><circle cx="21" cy="14" r="1.8"/><circle cx="14" cy="22" r="2.1"/><circle cx="22" cy="22" r="1.2"/></g></svg>
