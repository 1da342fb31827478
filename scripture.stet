// Finds scripture references in parish notices, and rewrites them in one consistent style.
