ul { margin: 0; padding: 0; list-style: none; overflow-wrap: anywhere; }
