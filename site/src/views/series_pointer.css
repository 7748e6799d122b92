a { display: inline-flex; align-items: center; gap: 0.3rem; font-size: 0.82rem }
