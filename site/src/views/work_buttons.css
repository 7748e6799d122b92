.want { min-width: 7.2rem }
label { font-size: 0.85rem; font-weight: 400; white-space: nowrap }
