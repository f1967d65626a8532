.notices { flex: 1 1 16rem; margin: 0; padding: 0; list-style: none }
